# Contact Name Tidying
`tidy-names` replaces a mailing list's old Python name cleaner, which mangles particles, suffixes and hyphens. It runs both cleaners over a contact list, and reports the spellings that would change and the groups of duplicates that would merge or split. Of the old module, legacy/name_cleaner.py, the new cleaner keeps only the accent folding.

## Running it
Building needs Python 3.11 or later and a C compiler. Keep the folder tidy-names.foreign beside the program.

    stet build -o tmp/tidy-names
    tmp/tidy-names report sample/contacts.csv --exceptions sample/exceptions.txt
    tmp/tidy-names tidy sample/contacts.csv --exceptions sample/exceptions.txt > tmp/tidied.csv

`report` prints the comparison, which for the made-up list is [sample/report.txt](sample/report.txt). A spelling counts as changed if the two cleaners disagree on it. `tidy` prints the list with its names tidied and everything else as it was. Neither changes a file. They exit with 2 for bad input or options, and with 3 if output was lost.

- **The contacts** are a UTF-8 CSV file with the columns `id`, `name` and `confirmed`, and any others. Each id is different. `confirmed` is `yes` if the owner has confirmed the spelling, and otherwise `no` or blank.
- **The exceptions** are optional. Each line is a word, several words or a whole name, such as `ffolkes`, whose capitals are used wherever it appears. Lines that begin with # are comments.

| Typed | Old cleaner | New cleaner |
|-|-|-|
| MEULEN, ANNIKA VAN DER | Annika Van Der Meulen | Annika van der Meulen |
| walter pruitt, jr | Jr Walter Pruitt | Walter Pruitt Jr. |
| tessa okafor - lind | Tessa Okafor Lind | Tessa Okafor-Lind |
| Price, Helen (Mrs) | Helen (mrs) Price | Mrs. Helen Price |
| Tolkien, JRR | Jrr Tolkien | JRR Tolkien |
| Helen Price BSc | Helen Price Bsc | Helen Price BSc, left as typed and listed as unclear |

Two contacts are duplicates if their tidied given and family names match, apart from case, accents and punctuation, and they have the same generational suffix. **Titles don't count, so Mr. John Smith and Mrs. John Smith are one group.** Check such a group before you merge it. [NOTES.md](NOTES.md) has the finer rules and the open question.

## Limits
Letters after a name can't always be told from a name. These are taken for names, so they may lose their capitals or move, and aren't listed as unclear. Confirm such a spelling to keep it.
- **A name typed all in one case.** "HELEN PRICE, BSC" gives "Bsc Helen Price", and "HELEN PRICE MS" gives "Ms. Helen Price".
- **Letters that follow only one name,** not counting titles and particles. "Dr Price FRCS" gives "Dr. Price Frcs", and "Van Morrison, KC" is turned around as "Van Dyke, AJ" is.
- **Letters that look like initials or a name.** "Price, Helen B.A." gives "Helen B.A. Price", and "Helen Price, DipEd" gives "DipEd Helen Price".

It can go the other way too. "Mary Ann SMITH" is listed as unclear. A given name of two or three capitals is taken for initials if the family name has a small letter, so "ANN Smith" stays as it is.

## What's proved
These cover every run that finishes, whatever the Python returns.
- **The cleaner keeps a confirmed spelling letter for letter.** Getting it from the CSV file to the cleaner, and writing it back, are only tested.
- **Two contacts whose names are read as having different generational suffixes are never in one new group,** or in one merge. Finding the suffix in a name is only tested. This relies on a check that's made on every call, that tidying hasn't changed a suffix.
- **Given two ways of grouping the contacts, the comparison finds every group that one keeps together and the other divides, and no other.** Deciding which names match, passing it the two cleaners' groups, and printing them as merges and splits are only tested.

## What's checked on every call
**Tidying a tidied name, with the same exceptions, changes nothing.** The cleaner tidies each new spelling again, and if that would change it, leaves the name as typed and lists it as unclear. It's proved that this check is enough.

## What's only tested
That ordinary names get the right spelling and aren't called unclear, that tidying keeps every letter, that letters after a name keep their capitals and their place, that a title typed last gives the same spelling and duplicates as at the front, the exceptions, the old module, and the report's text. The built program is tried on the made-up list and on 100,000 contacts, which take a few seconds.
