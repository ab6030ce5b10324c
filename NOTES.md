# Notes

## Open questions
There are none.

## Rules that must always hold
1. Tidying an already tidy name changes nothing.
2. A spelling that its owner has confirmed is kept letter for letter.
3. Two contacts with different generational suffixes, such as Jr. and Sr., are never put in one group.
4. Tidying never adds, drops or swaps a letter of my name. Only capitals, spaces, punctuation and the order of the words may change.
5. The report shows every group that would merge or split, and no other.
6. When I type a member's name in mixed case, with letters such as BSc or KC after the given and family names, those letters keep their capitals and never move in front of the name, apart from the limits in README.md, such as "Price, Helen B.A.". This wins for the likeliest names, even though a few others, such as "Simon Le BON" and "Di Maggio, JP", are then unclear.
7. A title that's read at the end gives the same spelling, and the same duplicates, as it would at the front, with or without its period. The exception is a name like "Dr Smith, AJ", which is unclear with its title at the front, since what follows the comma may be a degree or a suffix.
8. A name with two or more words before its comma, apart from titles and suffixes, is never turned around, unless they're a single family name or I've listed them together.
9. Two contacts that I've marked `different` are never in one group, and two that I've marked `same` always are.
10. No decision puts different generational suffixes in one group.
11. `possible` never asks about a pair that I've decided.
12. Listing a title changes no spelling of a name that doesn't have that word in it.
13. When I type Senior as the family name before a comma, it never counts as a suffix.
14. No file that I name in an option is passed over because I gave that option again.
15. Confirming a spelling never changes which contacts are grouped.
16. A clear name with listed letters after its given and family names is alike to just the names that it would be without them, and those that it matches. An unclear name is only alike to those that it matches, so "Mary Ann Smith KC" isn't alike to "Mary Ann SMITH".

## Other rules
- A tidy name is titles, given names, family names, a generational suffix and then degrees, as in "Dr. Jo Lee Jr., PhD". "Lee, Jo" is turned around. The known titles, suffixes and particles are in src/vocabulary.stet, and no more are built in. So unless they're listed in `--titles`, Revd, Hon and Lt count as given names, and "Revd Jo Lee" isn't the duplicate of Jo Lee.
- A listed title is a known title in all of these rules, and is read where Sgt. is. With Br. listed, "BR Ambedkar" is unclear, as "MS Dhoni" is. An exception covers it with or without its period.
- A title's letters can be of any script and have accents, which have to be typed as they're listed. A digit, a hyphen or an apostrophe is refused, and so are two spellings that differ only in case, or two of a built-in title.
- A listed title that's also a known suffix or degree, such as Sr. or Md., is still the suffix where it could be one and no name follows it, for rules 3, 6 and 10. So "John Smith, MD" stays as it is.
- As a title, a listed Sr. doesn't count in matching, as the owner has decided. It still clashes with a different suffix, even under `same`, unless the name has a suffix of its own, so "Sr. Juan Gil Jr." is just a Jr. "Sr. Smith V, John" is unclear, since turning it around would change that suffix.
- A last word that follows at least two others is a title if it's a known title in round brackets, or is Mr, Mrs, Ms, Mx, Miss, Dr, Prof or Rev. Several titles in one pair of round brackets are read as one is, unless any other word is in there, or a listed title that's also a suffix. Titles keep their typed order, so "Rev Jo Lee (Dr)" and "Lee, Jo (Rev Dr)" give "Rev. Dr. Jo Lee". The name is unclear if that word may be letters, as in "Helen Price MS", or if such a title would still be last once it's tidied, as in "Price (Mrs), Helen", or be left inside it, as in "Smith, John Rev Dr". An exception that covers the word, such as "Price MS", keeps it in place, unless it's in brackets.
- An abbreviated title that's built in, and Jr. or Sr., gets a period. An initial doesn't gain or lose one.
- Capitals that look deliberate are kept, as in DeShawn, deVries, AJ Smith, JRR Tolkien and Dick Van Dyke. So a "Van Der Berg" that the old cleaner has already written stays, unless it's listed as an exception.
- Two or three capitals before a family name in mixed case are initials even if they spell a particle, as in "Mr TE Lawrence" and "Anna VAN Dijk", but not if they're two particles, as VAN DER is. If reading two capitals as a title or a generation would leave just a family name, as in "MS Dhoni", "MR Smith" and "Ewing, JR", the name is unclear.
- If a name's only small letters, titles and suffixes aside, are in Mc, Mac or particles, such capitals are a given name. So "IAN McDONALD", "Mr JAN van der BERG" and "LEO DiCAPRIO" have no initials, but "AJ Le" does.
- Otherwise a particle in a family name is in lower case, and a capital follows Mc, O' or a hyphen. One doesn't follow Mac, so MacLeod and Min-jun need exceptions. ', ’, ‘, ` and ´ are all apostrophes, and a character that can't be seen doesn't begin a new word.
- A suffix that may be a name, such as Senior, V or MD, only counts after two other words. In "Smith, John V", the V is an initial. A family name with particles counts as one word before a comma, so "Dr van Dijk, MD" is unclear, as "Dr Smith, MD" is.
- If the words before the comma could be a single family name, and what follows may be either a given name or a title or suffix, the name is unclear. So are "De Silva, M.D.", "St. John, MR", "Van Dyke, JR" and "Van Morrison, OBE". Two capitals that spell a title, or a generation like JR, only count after a family name in mixed case. Particles in small letters before such a name settle it, so "de Silva, M.D." is turned around. Al, Del, Della, Des and Di with a capital are given names there, as in "Al Green, MD". As the owner has decided, "Del Rio, M.D." has a degree and "MR De Silva" a title, so they match Mrs Del Rio and Mrs De Silva.
- A name that would be unclear once it's tidied is left as typed and listed as unclear, as "Van Morrison MD" is. It's still matched by its given and family names, as the owner has decided.
- Typed as Vi, after a comma and a given name, Vi is a given name, so "Tran, Thi Vi" gives "Thi Vi Tran". If the name is all in one case, titles and other suffixes aside, it's unclear. "Smith, John VI" and "Smith, John, Vi" have a suffix.
- A lone I or V after the comma is an initial wherever A. would be, as in "del Rio, V.", "St. John, V." and "Dr Smith, V", or "Garcia Lopez, V." if `Garcia Lopez` is listed. It's a suffix in "John Smith, V" and "Smith, John, V".
- A name is unclear if its family name, once turned around, would be read as a generational suffix, as in "Senior, John Paul" and "Junior, Carlos Alberto", or "Hill Senior, Tom" with `Hill Senior` listed. That family name doesn't count as a suffix, even in "Mr and Mrs Senior, OBE". "Senior, John" gives "John Senior".
- For rule 8, a suffix that may be a name is a second word, so "Tom Senior, Treasurer" and "Smith MD, John" are unclear. So is "Smith Senior, John", as the owner has decided. A lone I or V isn't a second word, so "Smith V, John" gives "John Smith V". Words are listed together if one exception covers them all in the tidied name, even where another overlaps it.
- Mbe isn't a family name after a comma or a suffix, so "Paul, Mbe" gives "Paul, MBE". "Mbe, Paul" and "Mr Mbe" are unclear, and so is "Paul Mbe" if an exception spells it MBE.
- A suffix counts in an unclear name too. Jr. or III counts wherever it stands, unless it's read as a listed title. In a name that can't be parsed, one that may be a name counts at the end, as in "Mr and Mrs Lee Senior".
- Jr., Jnr. and Junior are one generation, and so are III and 3rd, but Jr. and II are two. A suffix that isn't known, such as XIV or Filho, counts as part of the name.
- `same` isn't refused for a suffix that the cleaner doesn't read, as the owner has decided. So it can link "Jo Lee XIV" with "Jo Lee XV", or "Smith Senior, John" with "John Smith Jr.".
- A name is unclear if it's blank, isn't one person's ("Mr and Mrs Lee"), has too many commas, has a suffix in an odd place, would have a pair of brackets or quotes parted, or may have unknown letters after it. It's left as typed, and only matches a name with all the same words. An &, +, / or ; between two words counts as one more, so "J & M Lee" isn't J.M. Lee.
- Titles show that an entry is for two people if it has two of Mr, Mrs, Ms, Mx and Miss, or a title and a name on each side of a comma, as "Rev Smith, Dr John" does.
- Unknown letters are found by one rule. Take the words as typed, between spaces and commas, and set aside those that are read as titles, particles, suffixes or degrees. If what's left has a small letter, the name is unclear when its third or a later word begins with two capitals, brackets aside, or has a period between letters and isn't just initials. So "Mary Ann SMITH" and "helen price m.sc." are unclear.
- For rule 6, some words that could be set aside are counted: a particle like Van that could be the given name after a title, as in "Dr Van Morrison KC"; Al, Del, Della, Des or Di at the start, as in "Al Green, KC"; any other particle with a capital there, unless initials follow, as in "Van Morrison, BSc"; Das, Do, Du or Le as the second word, as in "Minh Le KC"; MS or DO after the name, as in "Helen Price, MS"; and a particle in capitals after the given names, as in "Price, Helen DA". "J.Smith" and "Price(KC)" count as two words.
- For rule 6 too, such a late word makes the name unclear if it has quotes before its two capitals, or ends in a lone capital, as EdD does. So do two abbreviations that would be moved, as in "Price, Helen M. Sc.", unless the second is a title.
- An exception settles such a word's capitals, but not its place or its periods. So "Price, Helen BSc" and "Helen Price M.Sc." are unclear even if their letters are listed.
- Listed letters after a given and a family name don't count in telling initials from a name. So with `KC` and `BSc` listed, "AJ Price KC" stays, and "ANN PRICE BSc" gives "Ann Price BSc".
- For rule 4, accents and digits are letters, and the Turkish ı, i and İ are one letter. Anything else counts as punctuation, so "Jo Lee <Jr>" gives "Jo Lee Jr.". A name that tidying would cost a letter is left as typed and listed as unclear.
- Spellings keep their accents, which are only folded for matching. José and Jose are grouped, and each keeps his spelling.
- A name with no suffix is kept apart from one that has a suffix, since John Smith may be the father of John Smith Jr. Only `same` can link them.
- Titles don't count in matching, so Mr. and Mrs. John Smith are one group, unless a decision parts them.
- A name with no letters matches nobody, and is alike to nobody. A confirmed name is matched, and found to be alike, by the spelling that it would get if it weren't confirmed.
- Middle names and initials have to match, which they didn't in the old module. Degrees don't. A hyphen matches a space, J.R.R. matches JRR, and so E.D. matches Ed. "van der Berg" matches "Vanderberg", but Al, Del, Della, Des, Di, Mc and Mac aren't joined to the next word at the start of a name.
- A confirmed spelling beats an exception, and an exception beats the rules. Of two exceptions that overlap, the one that starts first wins, and then the longer.
- An exception doesn't add or remove accents, but it takes the Turkish ı and i for one letter, since both can be typed as I. It also covers the punctuation that tidying gives it, so "Mr Piers ffolkes" covers "Mr. Piers ffolkes". A list that spells one thing two ways, or has a line with a comma or no letters, is refused.
- The case of a column's heading, and of yes and no, doesn't matter. One bad row stops the run, and nothing is printed but its line number and the problem.
- Spaces around a decision or an id don't count, but an id's case does. The ids in a row with a blank decision aren't checked. `tidy` doesn't open the decisions.
- The decisions may repeat the headings `_1` and `_2`, which `possible` prints for each column that has no heading. Any other repeated heading is refused, as in the contacts.
- Names with several generational suffixes clash unless they have the same ones in the same order, so "Jo Lee Jr. III" can't be the same as "Jo Lee Jr.".
- For `possible`, the family name is the one that tidying reads: the last word, or everything from the first particle, Mc or Mac. So "John Brown Smith" is alike to "John Smith", and "John Brown-Smith" isn't.
- For rule 16, listed letters are the last words of a name, titles and suffixes aside, that an exception spells with two capitals at the start, a lone capital at the end, or as initials with periods, as KC, EdD and K.C. are. A word that begins with IJ is a family name. What's left is read as if it had been typed alone, so "JOHN SMITH OBE KC" is alike to "John Smith", and "Ana Ruiz Gil KC" to "Ana Ruiz-Gil".
- A suffix that may be a name, in front of listed letters, only counts as one for `possible`. So it doesn't ask about "John Smith Senior KC" and "John Smith Jr.", though `same` could link them.
- For `possible` too, two or three capitals are initials just where tidying keeps them so. "ANN Smith" is alike to "Alan Smith", and "JA SMITH", which is tidied to "Ja Smith", isn't alike to "John Smith".
- `duplicates` prints the list's headings as they're typed. Both it and `possible` quote a cell that holds a comma, a quote or a line break, or begins with a byte-order mark.
- The report shows a control character as �, and quotes a name that has stray spaces.
