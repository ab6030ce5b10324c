# Notes

## Open questions
There are none.

## Rules that must always hold
1. Tidying an already tidy name changes nothing.
2. A spelling that its owner has confirmed is kept letter for letter. Confirming it never changes which contacts are grouped or alike, since it's compared as it would be tidied.
3. Two contacts with different generational suffixes, such as Jr. and Sr., are never put in one group, whatever the decisions say.
4. Tidying never adds, drops or swaps a letter of my name. Only capitals, spaces, punctuation and the order of the words may change.
5. The report shows every group that would merge or split, and no other.
6. When I type a member's name in mixed case, with letters such as BSc or KC after the given and family names, those letters keep their capitals and never move in front of the name, apart from the limits in README.md, such as "Price, Helen B.A.". This wins for the likeliest names, even though a few others, such as "Simon Le BON" and "Di Maggio, JP", are then unclear.
7. A title that's read at the end gives the same spelling, and the same duplicates, as it would at the front, with or without its period. The exception is a name like "Dr Smith, AJ", which is unclear with its title at the front, since what follows the comma may be a degree or a suffix.
8. A name with two or more words before its comma, apart from titles and suffixes, is never turned around, unless they're a single family name or I've listed them together.
9. Two contacts that I've marked `different` are never in one group, and two that I've marked `same` always are. `possible` never asks about a pair that I've decided.
10. Listing a title changes no spelling of a name that doesn't have that word in it.
11. When I type Senior as the family name before a comma, it never counts as a suffix.
12. No file that I name in an option is passed over because I gave that option again.
13. A clear name with listed letters after its given and family names is alike to just the names that it would be without them, and those that it matches. An unclear name is only alike to those that it matches, so "Mary Ann Smith KC" isn't alike to "Mary Ann SMITH".

## Other rules
### Spelling
- A tidy name is titles, given names, family names, a generational suffix and then degrees, as in "Dr. Jo Lee Jr., PhD". The known titles, suffixes and particles are those in src/vocabulary.stet, and any other word, such as Revd, XIV or Filho, is part of the name.
- An abbreviated title that's built in, and Jr. or Sr., gets a period. An initial doesn't gain or lose one, and accents are kept.
- Capitals that look deliberate are kept, as in DeShawn, deVries and Dick Van Dyke, or the old cleaner's "Van Der Berg". Otherwise a particle in a family name is in lower case, and a capital follows Mc, O' or a hyphen, but not Mac.
- ', ’, ‘, ` and ´ are all apostrophes, and a character that can't be seen doesn't begin a new word.
- For rule 4, accents and digits are letters, and the Turkish ı, i and İ are one letter, as they are for an exception. Anything else is punctuation, so "Jo Lee <Jr>" gives "Jo Lee Jr.".
- Two or three capitals before a family name in mixed case are initials, as in "JRR Tolkien". That holds if they spell a particle, as in "Mr TE Lawrence", but not two, as VAN DER does.
- Such capitals are a given name if the name's only small letters are in titles, suffixes, Mc, Mac, particles or listed letters. So "IAN McDONALD" gives "Ian McDonald" and "ANN PRICE BSc" gives "Ann Price BSc", but "AJ Le" and "AJ Price KC" stay.

### Unclear names
- A name is unclear if it's blank, has too many commas, has a suffix in an odd place, or would have a pair of brackets or quotes parted.
- So is one that isn't one person's, as "Mr and Mrs Lee" isn't. Titles show that if there are two of Mr, Mrs, Ms, Mx and Miss, or a title and a name on each side of a comma, as in "Rev Smith, Dr John".
- So is one whose two capitals, if read as a title or a generation, would leave just a family name, as in "MS Dhoni" and "Ewing, JR".
- An unclear name only matches one with all the same words, and an &, +, / or ; between two words counts as one more. But one that would only be unclear once it's tidied, as "Van Morrison MD" would, is matched by its given and family names.

### Titles
- A last word that follows at least two others is a title if it's a known title in round brackets, or is Mr, Mrs, Ms, Mx, Miss, Dr, Prof or Rev. An exception that covers it, such as `Price MS`, keeps it in place, unless it's in brackets.
- Several titles in one pair of round brackets are read as one is, unless any other word is in there, or a listed title that's also a suffix. Titles keep their typed order, so "Rev Jo Lee (Dr)" and "Lee, Jo (Rev Dr)" give "Rev. Dr. Jo Lee".
- The name is unclear if such a title may be letters, as in "Helen Price MS", would still be last once it's tidied, as in "Price (Mrs), Helen", or would be left inside it, as in "Smith, John Rev Dr".
- A listed title is a known title in all of these rules, and is read where Sgt. is, in any case and with or without its period. So as a last word it needs brackets or a comma, and Peter Canon keeps his family name. Listing a built-in title changes nothing.
- A listed title that's also a known suffix or degree, such as Sr. or Md., is still the suffix where it could be one and no name follows it. So "Lopez, Sr. Maria" has a title, but "John Smith, Sr." and "Lopez, Maria (Sr.)" have a suffix.
- As a title, a listed Sr. doesn't count in matching. It clashes with a different suffix, even under `same`, unless the name has a suffix of its own, so "Sr. Juan Gil Jr." is just a Jr. "Sr. Smith V, John" is unclear, since turning it around would change that suffix.

### Commas
- For rule 8, a single family name is one word, hyphenated or not, with nothing in front of it but particles, Mc, Mac or St. Words are listed together if one exception covers them all in the tidied name, even where another overlaps it.
- A suffix that may be a name is a second word there, so "Tom Senior, Treasurer" and "Smith Senior, John" are unclear. A lone I or V isn't, so "Smith V, John" gives "John Smith V".
- What follows such a family name and its comma is otherwise taken for given names. So "Al Green, Treasurer" is turned around, since Al may be a particle, and so is "John Smith, Treasurer" if `John Smith` is listed.
- If the words before the comma could be a single family name, and what follows may be either a given name or a title or suffix, the name is unclear, as "St. John, MR", "Van Dyke, JR" and "Van Morrison, OBE" are. Particles in small letters settle it, so "de Silva, M.D." is turned around.
- What follows is instead a title or a suffix after Al, Del, Della, Des or Di with a capital, as in "Al Green, MD", or after two listed words. So are two capitals such as MR or JR, unless the family name is in mixed case.

### Suffixes that may be names
- Such a suffix, as Senior, V and MD are, only counts after two other words. A family name with particles counts as one word before a comma, so "Dr van Dijk, MD" is unclear, as "Dr Smith, MD" is.
- A lone I or V after the comma is an initial wherever A. would be, as in "Smith, John V", "del Rio, V." and "Dr Smith, V". It's a suffix in "John Smith, V" and "Smith, John, V".
- Typed as Vi, after a comma and a given name, Vi is a given name, so "Tran, Thi Vi" gives "Thi Vi Tran". If the name is all in one case, titles and other suffixes aside, it's unclear. "Smith, John VI" and "Smith, John, Vi" have a suffix.
- A name is unclear if its family name, once turned around, would be read as a generational suffix, as in "Senior, John Paul" and "Junior, Carlos Alberto". That family name isn't a suffix, even in "Mr and Mrs Senior, OBE", but the Senior of "John Paul Senior, PhD" is. "Senior, John" gives "John Senior".
- Mbe is a family name if it directly follows just one other name, titles aside, and is typed just so or an exception spells it so there. Otherwise it's the honor, so "PAUL MBE" and "Paul, Mbe" give "Paul, MBE". "Mbe, Paul" and "Mr Mbe" are unclear, and so is "Paul Mbe" if an exception spells it MBE.

### Letters after a name
- Take the words as typed, between spaces and commas, and set aside those that are read as titles, particles, suffixes or degrees. If what's left has a small letter, the name is unclear when its third or a later word looks like letters. "J.Smith" and "Price(KC)" count as two words.
- A word looks like letters if it begins with two capitals, brackets and quotes aside, ends in a lone capital, as EdD does, or has a period between letters and isn't just initials. So do two abbreviations that would be moved, as in "Price, Helen M. Sc.", unless the second is a title.
- Some words that could be set aside are counted: a particle like Van that could be the given name after a title, as in "Dr Van Morrison KC"; Al, Del, Della, Des or Di at the start, as in "Al Green, KC"; any other particle with a capital there, unless initials follow, as in "Van Morrison, BSc"; Das, Do, Du or Le as the second word, as in "Minh Le KC"; MS or DO after the name, as in "Helen Price, MS"; and a particle in capitals after the given names, as in "Price, Helen DA".
- An exception settles such a word's capitals, but not its place or its periods. So "Price, Helen BSc" and "Helen Price M.Sc." are unclear even if their letters are listed.
- *Listed letters* are the last words of a name, after a given and a family name, that an exception spells as KC, EdD or K.C. are. They count in matching, so only `same` groups "Alan Price KC" with "Alan Price".

### Exceptions
- A confirmed spelling beats an exception, and an exception beats the rules. Of two that overlap, the one that starts first wins, and then the longer.
- An exception doesn't add or remove accents, so it needs those that the name is typed with. It also covers the punctuation that tidying gives it, so `Mr Piers ffolkes` covers "Mr. Piers ffolkes", and a listed title with or without its period.

### Matching and groups
- Middle names and initials have to match, and degrees don't. A hyphen matches a space, J.R.R. matches JRR, and so E.D. matches Ed. "van der Berg" matches "Vanderberg", but Al, Del, Della, Des, Di, Mc and Mac aren't joined to the next word at the start of a name.
- A name with no letters matches nobody, and is alike to nobody.
- Jr., Jnr. and Junior are one generation, and so are III and 3rd, but Jr. and II are two. Names with several suffixes clash unless they have the same ones in the same order. A name with no suffix doesn't match one that has a suffix, but `same` can link them.
- A suffix counts in an unclear name too. Jr. or III counts wherever it stands, unless it's read as a listed title. In a name that can't be read at all, one that may be a name counts at the end, as in "Mr and Mrs Lee Senior".
- Everyone who's linked, by `same` or by matching names, is one group, unless it would hold a clash.

### `possible`
- Two names are *alike*, and so may be paired, if they match or if they meet the rule in README.md. The family name there is the one that tidying reads: the last word, or everything from the first particle, Mc or Mac. So "John Brown Smith" is alike to "John Smith", and "John Brown-Smith" isn't.
- Two or three capitals are initials just where tidying keeps them so. "ANN Smith" is alike to "Alan Smith", and "JA SMITH" isn't alike to "John Smith".
- For rule 13, titles and suffixes may stand among the listed letters, and a word that begins with IJ is a family name. What's left is read as if it had been typed alone, so "JOHN SMITH OBE KC" is alike to "John Smith", and "Ana Ruiz Gil KC" to "Ana Ruiz-Gil".
- A suffix that may be a name, in front of listed letters, only counts as one here. So `possible` doesn't ask about "John Smith Senior KC" and "John Smith Jr.", though `same` could link them.

### Files
- One bad line stops the run, and nothing is printed but its file, its number and the problem.
- The case of a column's heading, of yes and no, and of a decision doesn't matter. Spaces around a decision or an id don't count, but an id's case does.
- A repeated heading is refused, apart from `_1` and `_2` in the decisions, which `possible` prints for each column that has no heading.
- The decisions are refused for a missing column, another decision, an unknown id or a contact paired with itself, or if `same` alone links a clash. A row with a blank decision is skipped, whatever its ids. `tidy` doesn't open the decisions.
- In the exceptions and the titles, blank lines, repeated lines and spaces around a line don't count. A file that spells one thing two ways, as `Revd` and `Revd.` do, is refused, and so is an exception with a comma or no letters.
- A title is one word of letters in any script, with or without a final period. Its accents have to be typed as they're listed.
- `duplicates` prints the list's headings as they're typed. Both it and `possible` quote a cell that holds a comma, a quote or a line break, or begins with a byte-order mark.
- The report shows a control character as �, and quotes a name that has stray spaces.
