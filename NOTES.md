# Notes

## Open questions
- **Where the rule for unknown letters would break rule 6, which should win?** Here rule 6 does for the likeliest names, such as "Minh Le KC" and "Helen Price, MS", which are listed under "For rule 6" below. The price is that a few more are unclear, such as "Simon Le BON" and "Di Maggio, JP". Rule 6 still fails for the limits in README.md, such as "Price, Helen B.A." and "Van Morrison, KC".
- **Should "Dr Smith, AJ" be tidied, as rule 7 asks?** "Smith, AJ (Dr)" and "Smith, Dr AJ" both give "Dr. AJ Smith", but "Dr Smith, AJ" is unclear, and so isn't their duplicate. It can't be told from "Dr Price, FRCS", which would become "Dr. Frcs Price". The other way to keep rule 7 is to call "Smith, AJ (Dr)" unclear too. Neither spelling is wrong today, so it's left as it is.

## Rules that must always hold
1. Tidying an already tidy name changes nothing.
2. A spelling that its owner has confirmed is kept letter for letter.
3. Two contacts with different generational suffixes, such as Jr. and Sr., are never put in one group.
4. Tidying never adds, drops or swaps a letter of my name. Only capitals, spaces, punctuation and the order of the words may change.
5. The report shows every group that would merge or split, and no other.
6. When I type a member's name in mixed case, with letters such as BSc or KC after the given and family names, those letters keep their capitals and never move in front of the name.
7. A title that's read at the end gives the same spelling, and the same duplicates, as it would at the front.

## Other rules
- A tidy name is titles, given names, family names, a generational suffix and then degrees, as in "Dr. Jo Lee Jr., PhD". "Lee, Jo" is turned around. The known titles, suffixes and particles are in src/vocabulary.stet.
- A last word that follows at least two others is a title if it's a known title in round brackets, or is Mr, Mrs, Ms, Mx, Miss, Dr, Prof or Rev. Titles keep their typed order, so "Rev Jo Lee (Dr)" gives "Rev. Dr. Jo Lee". The name is unclear if that word may be letters, as in "Helen Price MS", or if such a title would still be last once it's tidied, as in "Price (Mrs), Helen". An exception that covers the word, such as "Price MS", keeps it in place, unless it's in brackets.
- An abbreviated title, and Jr. or Sr., gets a period. An initial doesn't gain or lose one.
- Capitals that look deliberate are kept, as in DeShawn, deVries, AJ Smith, JRR Tolkien and Dick Van Dyke. So a "Van Der Berg" that the old cleaner has already written stays, unless it's listed as an exception.
- Otherwise a particle in a family name is in lower case, and a capital follows Mc, O' or a hyphen. One doesn't follow Mac, so MacLeod and Min-jun need exceptions.
- A suffix that may be a name, such as Senior, V or MD, only counts after two other words. In "Smith, John V", the V is an initial.
- A suffix counts in an unclear name too. Jr. or III counts wherever it stands. In a name that can't be parsed, one that may be a name counts at the end, as in "Mr and Mrs Lee Senior".
- Jr., Jnr. and Junior are one generation, and so are III and 3rd, but Jr. and II are two. A suffix that isn't known, such as XIV or Filho, counts as part of the name.
- A name is unclear if it's blank, isn't one person's ("Mr and Mrs Lee"), has too many commas, has a suffix in an odd place, or may have unknown letters after it. It's left as typed, and only matches a name with all the same words.
- Unknown letters are found by one rule. Take the words as typed, between spaces and commas, and set aside those that are read as titles, particles, suffixes or degrees. If what's left has a small letter, the name is unclear when its third or a later word begins with two capitals, brackets aside, or has a period between letters and isn't just initials. So "Mary Ann SMITH" and "helen price m.sc." are unclear.
- For rule 6, some words that could be set aside are counted: a particle like Van that could be the given name after a title, as in "Dr Van Morrison KC"; Al, Del, Della or Di at the start, as in "Al Green, KC"; Das, Do, Du or Le as the second word, as in "Minh Le KC"; and MS or DO after the name, as in "Helen Price, MS". "J.Smith" counts as two words.
- An exception settles such a word's capitals, but not its place or its periods. So "Price, Helen BSc" and "Helen Price M.Sc." are unclear even if their letters are listed.
- For rule 4, accents and digits are letters, and the Turkish ı, i and İ are one letter. Anything else counts as punctuation, so "Jo Lee <Jr>" gives "Jo Lee Jr.". A name that tidying would cost a letter is left as typed and listed as unclear.
- Spellings keep their accents, which are only folded for matching. José and Jose are grouped, and each keeps his spelling.
- A name with no suffix is kept apart from one that has a suffix, since John Smith may be the father of John Smith Jr.
- Titles don't count in matching, so Mr. and Mrs. John Smith are one group.
- A name with no letters is nobody's duplicate. A confirmed name can be one.
- Middle names and initials have to match, which they didn't in the old module. Degrees don't. A hyphen matches a space, and "van der Berg" matches "Vanderberg".
- A confirmed spelling beats an exception, and an exception beats the rules. Of two exceptions that overlap, the one that starts first wins, and then the longer.
- An exception doesn't add or remove accents, but it takes the Turkish ı and i for one letter, since both can be typed as I. A list that spells one thing two ways, or has a line with a comma or no letters, is refused.
- The case of a column's heading, and of yes and no, doesn't matter. One bad row stops the run, and nothing is printed but its line number and the problem.
- The report shows a control character as �, and quotes a name that has stray spaces. `tidy` writes cells exactly, so it doesn't guard a spreadsheet from a name that begins with =.
