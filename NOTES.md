# Notes

## Open questions
- **Should a tidied spelling lose its accents?** The spec keeps the old module's accent folding, and doesn't say where it applies. Here it's only used to spot duplicates: José and Jose are grouped, and each keeps his spelling.
- **Is a John Smith with no suffix the same as John Smith Jr.?** Here he isn't, since he may be the father.
- **Should titles keep people apart?** Here they don't, as they didn't in the old module, so Mr. and Mrs. John Smith are one group.

## Rules that must always hold
1. Tidying an already tidy name changes nothing.
2. A spelling that its owner has confirmed is kept letter for letter.
3. Two contacts with different generational suffixes, such as Jr. and Sr., are never put in one group.
4. Tidying never adds, drops or swaps a letter of my name. Only capitals, spaces, punctuation and the order of the words may change.
5. The report shows every group that would merge or split, and no other.
