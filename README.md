# Contact Name Tidying
`tidy-names` replaces a mailing list's old Python name cleaner, which mangles particles, suffixes and hyphens. It runs both cleaners over a contact list, and reports the spellings that would change and the groups of duplicates that would merge or split. It also lists the duplicates, suggests pairs that may be one person, and follows your decisions about them. Of the old module, legacy/name_cleaner.py, the new cleaner keeps only the accent folding.

## Running it
Building needs Python 3.11 or later and a C compiler. Keep the folder tidy-names.foreign beside the program.

    stet build -o tmp/tidy-names
    tmp/tidy-names report sample/contacts.csv --exceptions sample/exceptions.txt
    tmp/tidy-names tidy sample/contacts.csv --exceptions sample/exceptions.txt > tmp/tidied.csv
    tmp/tidy-names duplicates sample/contacts.csv --decisions sample/decisions.csv
    tmp/tidy-names possible sample/contacts.csv --decisions sample/decisions.csv > tmp/questions.csv

`report` prints the comparison, which for the made-up list is [sample/report.txt](sample/report.txt). A spelling counts as changed if the two cleaners disagree on it. `tidy` prints the list with its names tidied and everything else as it was. `duplicates` and `possible` are described [below](#deciding-who-is-the-same-person). All four take `--exceptions` and `--titles`, and none changes a file. They refuse an option that's given twice, so join your files of decisions into one. They exit with 2 for bad input or options, and with 3 if output was lost.

**A spreadsheet may run a name that begins with =, +, - or @ as a formula.** `tidy`, `duplicates` and `possible` write cells exactly, with no guard against that, so import their columns as text.

- **The contacts** are a UTF-8 CSV file with the columns `id`, `name` and `confirmed`, and any others. Each id is different. `confirmed` is `yes` if the owner has confirmed the spelling, and otherwise `no` or blank.
- **The exceptions** are optional. Each line is a word, several words or a whole name, such as `ffolkes`, whose capitals are used wherever it appears. Lines that begin with # are comments.
- **The titles** are optional too, and are described [below](#listing-your-own-titles).

| Typed | Old cleaner | New cleaner |
|-|-|-|
| MEULEN, ANNIKA VAN DER | Annika Van Der Meulen | Annika van der Meulen |
| walter pruitt, jr | Jr Walter Pruitt | Walter Pruitt Jr. |
| tessa okafor - lind | Tessa Okafor Lind | Tessa Okafor-Lind |
| Price, Helen (Mrs) | Helen (mrs) Price | Mrs. Helen Price |
| Tolkien, JRR | Jrr Tolkien | JRR Tolkien |
| Helen Price BSc | Helen Price Bsc | Helen Price BSc, left as typed and listed as unclear |
| John Smith, Treasurer | Treasurer John Smith | Left as typed and listed as unclear |

A name is only turned around if a single family name stands before its comma, apart from titles and suffixes. That's one word, hyphenated or not, with nothing in front of it but particles, Mc, Mac or St. So "Garcia Lopez, Maria" is unclear too. **To have a double family name turned around, list all of its words on one line of the exceptions,** as `Garcia Lopez`, with the accents that it's typed with. The whole name, `Maria Garcia Lopez`, does that for her alone.

Unless you decide otherwise, two contacts are duplicates if their tidied given and family names match, apart from case, accents and punctuation, and they have the same generational suffix. **Titles don't count, so Mr. John Smith and Mrs. John Smith are one group.** Check such a group before you merge it. [NOTES.md](NOTES.md) has the finer rules and the open questions.

## Listing your own titles
`--titles FILE` adds to the built-in titles. Each line is one word of letters, with or without a final period, spelled as you want it printed. Blank lines, lines that begin with # and spaces around a line are skipped.

    # Our titles
    Cllr
    Revd.
    Canon

A listed title works as the built-in Sgt. does. It's read in any case, with or without its period, is printed at the front, and doesn't count in matching or in `possible`. So "CLLR JOHN SMITH", "Smith, Cllr John", "John Smith, Cllr" and "Smith, John (Cllr)" all give "Cllr John Smith", the duplicate of John Smith. As a last word it needs brackets or a comma, so Peter Canon keeps his family name. **A given name that you list is read as a title too,** so with Dean listed, "Dean Smith" matches "Mr Smith".

Listing a built-in title, or repeating a line, changes nothing. The file is refused if it can't be read, if a line isn't such a word, or if it spells one title two ways, such as `Revd` and `Revd.`.

**Sr. is a suffix too.** If you list it, it's the title in front of a name, as in "Sr. Maria Lopez" and "Lopez, Sr. Maria", who both match Maria Lopez. After a name it's still Senior, so "John Smith, Sr." gives "John Smith Sr.", and "Lopez, Maria (Sr.)" gives "Maria Lopez Sr.". Any other known suffix or degree that you list is treated alike. The old cleaner writes "Walter Pruitt, Sr" as "Sr Walter Pruitt", so check such names. That one would match Walter Pruitt, though it's never in a group with Walter Pruitt Jr.

## Deciding who is the same person
`duplicates` prints every contact in a group of two or more, as CSV, with its group's number in front.

`possible` prints the pairs that you still have to decide, side by side, with a blank `decision` in front. Names are alike if they match, or if they have the same family name and the same first given name or its initial, as J. Smith, John Smith and John B. Smith do. An unclear name, or one with no given name, is only alike to those that it matches. **Nicknames and misspellings aren't found,** so Bob Smith isn't suggested for Robert Smith, or Smyth for Smith. Add such pairs to the decisions yourself.

**Letters that you've listed as exceptions don't count in `possible`,** if they follow a given and a family name. So with `KC` and `BSc` listed, "Alan Price KC" is alike to "A. Price" and "Alan Price BSc", and not to "Alan Jones KC". They still count in matching, so only `same` puts him in a group with "Alan Price". A listed family name, such as MacLeod or IJzerman, isn't such letters, though see the [limits](#limits).

Write `same` or `different` in the rows that you know, and pass that file as `--decisions` to `report`, `duplicates` or `possible`. `tidy` ignores it. The file needs the columns `decision`, `id_1` and `id_2`, and a row with a blank decision is skipped. **`possible` doesn't print your earlier decisions,** so add its rows to your file, and don't save them over it.

`same` can link any two names, and everyone who's linked, by it or by matching names, is one group. If that group would hold a pair marked `different`, or two different generational suffixes, none of its name matches count, and only `same` links its contacts. `possible` then asks about them two at a time, so one `different` among 100 John Smiths gives nearly 5,000 rows. The file is refused if `same` alone links such a pair, or if it has a missing column, another decision, an unknown id or a contact paired with itself.

A suffix that the cleaner doesn't read, such as XIV, counts as part of the name, so nothing stops `same` from linking "Jo Lee XIV" with "Jo Lee XV", or "Smith Senior, John" with "John Smith Jr.".

## Limits
Letters after a name can't always be told from a name. These are taken for names, so they may lose their capitals or move, and aren't listed as unclear. Confirm such a spelling to keep it.
- **A name typed all in one case.** "HELEN PRICE BSC" gives "Helen Price Bsc", and "HELEN PRICE MS" gives "Ms. Helen Price".
- **Letters that follow only one name,** not counting titles and particles. "Dr Price FRCS" gives "Dr. Price Frcs", and "Dr Price OBE" gives "Dr. Price Obe".
- **Letters that look like initials or a name.** "Price, Helen B.A." gives "Helen B.A. Price", "Price, Helen DipEd" gives "Helen DipEd Price", and "Van Morrison, KC" is turned around as "Van Dyke, AJ" is.
- **Letters that are joined to the name** by a hyphen or a period. "Helen Price-KC" gives "Helen Price-Kc".
- **Letters that spell a title.** "Helen Price, FR" gives "Fr. Helen Price", and a title that you list does the same.

Mbe is a family name if it directly follows just one other name, titles aside, and is typed just so or an exception spells it so there. Otherwise it's the honor. So "Paul Mbe" stays, but "Peter Paul Mbe" gives "Peter Paul, MBE" unless it's confirmed, and "PAUL MBE" gives "Paul, MBE" unless `Paul Mbe` is listed. Listing `Mbe` alone would make a family name of it in "Mr Smith MBE" too.

It can go the other way too. "Mary Ann SMITH" is listed as unclear. A given name of two or three capitals is taken for initials if the family name has a small letter, so "ANN Smith" stays as it is. Small letters that are only in Mc, Mac or particles don't count, so "IAN McDONALD" gives "Ian McDonald", but "AJ McDONALD" gives "Aj McDonald", as "AJ SMITH" gives "Aj Smith". Nor do letters that you've listed, so with `KC` listed, "AJ Price KC" and "ANN Price KC" both stay. "Dr Smith, AJ" is unclear, since AJ may be a degree, though "Smith, AJ (Dr)" and "Smith, Dr AJ" are tidied.

`possible` tells listed letters by their capitals and their place, and may guess wrong. Add any pair that it misses to the decisions yourself.
- **Letters with another word after them stay in the name,** unless it's a suffix or a title. "Helen Price BSc (Hons)" has the family name (Hons), even if that's listed, so she's alike to "Helen Hart BSc (Hons)" and not to "Helen Price".
- **So do letters that follow only one name.** "Dr Price KC" isn't alike to "Dr Price", or "Mr van Dijk KC" to "Mr van Dijk".
- **A listed word that looks like letters is taken for them.** With `XI` listed, "John Smith XI" is alike to "John Smith". With `DSouza` listed, "Mary Ann DSouza" is alike to "Mary Ann", and not to "M. DSouza". The same goes for a family name that you list in capitals.

Whatever follows a single family name and its comma is otherwise taken for given names. So "Smith, Treasurer" gives "Treasurer Smith", and "Al Green, Treasurer" is turned around too, since Al may be a particle. So is "John Smith, Treasurer" if `John Smith` is listed as an exception. A lone I or V is an initial in the same places, so "Al Green, V" gives "V Al Green", with no suffix. Type "Al Green V" for the suffix. Confirm such a spelling to keep it, though that won't change who it matches.

"De Silva, M.D." and "Van Morrison, MD" are unclear, since either could have initials or a degree. So is "Van Morrison MD", which tidying would give that comma, though it still matches Van Morrison. Type "M.D. De Silva" for the initials. Some names like these are guessed at, and then match others that have no given name:
- **After Al, Del, Della, Des or Di, or two words that you've listed,** the letters are a degree, a suffix or a title. So "Del Rio, M.D." is read as "Al Green, MD" is.
- **In a name that's all in one case,** MR is a title and JR a suffix. "DE SILVA, MR" gives "Mr. de Silva".
- **In front of a particle with a capital,** MR is a title too. "MR De Silva" gives "Mr. De Silva".

"Senior, John Paul" is unclear, and has no suffix, since "John Paul Senior" would match John Paul Sr. But Senior is still read as the suffix in a name that's typed that way round, even with a comma after it, as in "John Paul Senior, PhD" and "Mr and Mrs Tom Senior, OBE".

Vi is a given name in "Tran, Thi Vi", so a suffix that's typed as in "Smith, John Vi" is taken for one too. "TRAN, THI VI" and "SMITH, JOHN VI" are both unclear. With no comma, as in "Tran Thi Vi", it's still read as a suffix.

A title with no space before it, as in "Helen Price(Mrs)", isn't read. Several in one pair of round brackets are, as in "Smith, John (Rev Dr)", but not with any other word. So "Smith, John (Revd Dr)" gives "John (Revd Dr) Smith" until `Revd` is listed, and "Smith, John (Rev, Dr)" is unclear. The rules for capitals suit English names best: "NGUYEN VAN MINH" gives "Nguyen van Minh", and IJzerman and dell'Acqua need exceptions.

## What's proved
These cover every run that finishes, whatever the Python returns. They take the cells of a file to be what Stet's csv library says they are.
- **`tidy` prints the file that you named, with only its unconfirmed names changed.** Each of those gets the new cleaner's spelling. A confirmed name, the headings and every other cell hold exactly what they did, in the same rows and columns. This relies on the last check below. That quotes, line endings and blank lines stay as they were is only tested.
- **The report keeps a confirmed spelling too.**
- **Confirming a spelling never changes which contacts are grouped.** Every name is matched, and has its suffixes read, as it would be tidied if it weren't confirmed. That Python folds the same text in the same way each time isn't proved. That `possible` asks the same questions is only tested.
- **Two contacts whose names are read as having different generational suffixes are never in one new group,** whatever the decisions say. This relies on the third check below. It's only tested for a suffix that's read because of an exception, or once the name is turned around.
- **A word such as Jr., Sr. or III always counts for that rule,** wherever it stands, even in an unclear name such as "Mr and Mrs Lee Jr.". If you list the word as a title, that's only proved for a name with no other possible generational suffix. A suffix only counts for that rule if some word of the name could mean it. Finding such words in a name is only tested, and so is telling whether Junior, Senior, I, V or VI is a suffix or a name.
- **Two contacts marked `different` are never in one group, and two marked `same` always are.** Only `same` and matching names link anyone.
- **Matching names are in one group, unless that group would hold a clash:** a `different` pair, or different suffixes. Linking only refuses your decisions if `same` alone makes a clash. That the suffixes in a clash are really suffixes is only tested, so a misread name can part a group, or get a right `same` refused.
- **`possible` never picks a pair that you've decided,** or two contacts in one group. That it finds the pairs that it should is only tested.
- **The report finds every group that would merge or split, once each, and no other.** It compares the old module's groups for the names in your file with the new groups.
- **No command changes a file.** For the Python, that rests on Stet's sandbox, and not on a proof.

Three jobs that these rules share are only tested:
- Reading your exceptions, titles and decisions, and passing them on to the proved code.
- Telling which names match. That includes setting titles aside, and keeping John Smith apart from John Smith Sr., or Jo Lee XIV from Jo Lee XV.
- Printing the report, the duplicates and the possible pairs.

## What's checked on every call
It's proved that each check is enough for its rule, and that nothing gets past it. A name that fails one of the first three is left as typed and listed as unclear.
- **Tidying a tidied name, with the same exceptions and titles, changes nothing.** The cleaner tidies each new spelling again, and compares the two.
- **Tidying never adds, drops or swaps a letter.** The new spelling has to have the same runs of letters, accents and digits as the typed one, apart from their case and their order. The Turkish ı, i and İ count as one letter. Finding those runs and ignoring their case are only tested.
- **Tidying doesn't drop or change a generational suffix** that was read in the typed name.
- **The tidied list reads back with the right cells.** If it didn't, `tidy` would print nothing, and stop with the exit code 101.

## What's only tested
- That ordinary names get the right spelling and aren't called unclear. A cleaner that gave up on every name would meet all the claims above.
- That a name is only turned around if a single family name, or words that you've listed together, stand before its comma.
- That a family name of several words is only left with no given name where a plain one would be, apart from the limits above.
- That the family name Senior before a comma never counts as a suffix. That's tried with drawn words after the comma.
- That Vi and short capitals are read as the limits above say, and that listed letters don't change how the rest of a name is spelled.
- That letters after a name keep their capitals and their place, apart from the limits above.
- That a title typed last gives the same spelling and duplicates as at the front, apart from names like "Dr Smith, AJ", and that several in brackets are read as one is.
- That a listed title works as Sgt. does, and changes no spelling of a name that doesn't have that word. Both are tried on drawn names.
- That a lone I or V after the comma is an initial wherever another letter is. That's tried on drawn family names.
- The exceptions, the contacts' ids, which files are refused, that a repeated option is, the exit codes and the old module.
- The report's text. Its merges and splits are read back, and compared with a plain model's on drawn lists.
- That no name match counts in a group with a clash, and which pairs `possible` shows, in what order. Both are compared with a plain model's on drawn lists and decisions.
- That listed letters don't change which names are alike, apart from the limits above. That's tried on drawn names and letters.
- Which names are alike, the cells that `duplicates` and `possible` print, and that `possible`'s output can be used as decisions.

The built program is tried on the made-up list and on 100,000 contacts with listed letters, or 10,000 decisions or titles, which take each command a few seconds.
