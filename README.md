# Contact Name Tidying
`tidy-names` tidies the names in a membership office's contact list. It replaces an old Python cleaner, legacy/name_cleaner.py, which mangles particles, suffixes and hyphens. Its main job is to show you what the switch would do: which spellings would change, and which groups of duplicates would merge or split.

## Comparing the two cleaners
You need Stet, Python 3.11 or later and a C compiler. Run `stet build -o tmp/tidy-names` in this folder, and keep the folder tidy-names.foreign beside the program. Then try it on a small list:

```sh
cat > tmp/contacts.csv <<'END'
id,name,confirmed
1,Walter Pruitt Jr.,
2,"PRUITT, WALTER, SR",
3,"MEULEN, ANNIKA VAN DER",
4,Annika Vandermeulen,
5,juno weaver,yes
6,Mr and Mrs Lee,
END
tmp/tidy-names report tmp/contacts.csv
```

```text
Contacts: 6

Changed spellings: 4
  id  typed                   old cleaner            new cleaner
  2   PRUITT, WALTER, SR      Walter Sr Pruitt       Walter Pruitt Sr.
  3   MEULEN, ANNIKA VAN DER  Annika Van Der Meulen  Annika van der Meulen
  5   juno weaver             Juno Weaver            juno weaver            (confirmed)
  6   Mr and Mrs Lee          Mr And Mrs Lee         Mr and Mrs Lee         (unclear)

Groups that would merge: 1
  1.    3  Annika van der Meulen
  with  4  Annika Vandermeulen

Groups that would split: 1
  1.    1  Walter Pruitt Jr.
  from  2  Walter Pruitt Sr.

Unclear names, left as typed: 1
  6  Mr and Mrs Lee
```

The list is a UTF-8 CSV file with the columns `id`, `name` and `confirmed`, and any others. Each id is different. `confirmed` is `yes` if the owner has confirmed the spelling, and otherwise `no` or blank. There's a longer list, with its report, in [sample/](sample).

A spelling counts as changed if the two cleaners disagree on it. A name is *unclear* if the program can't safely read it, and it's then left as typed. Two contacts are duplicates if their tidied given and family names match, apart from case, accents and punctuation, and they have the same generational suffix, such as Jr. [NOTES.md](NOTES.md) has the finer rules.

## The other commands
Each is run as `report` is, and prints CSV. No command changes a file. They exit with 2 for bad input or options, including an option that's given twice, and with 3 if output was lost.
- `tidy` prints the list with its names tidied, and everything else as it was.
- `duplicates` prints every contact in a group of two or more, with the group's number.
- `possible` prints the pairs that may be one person, for you to decide. They have the same family name, and the same first given name or its initial, as J. Smith and John B. Smith do.

**A spreadsheet may run a name that begins with =, +, - or @ as a formula,** so import these columns as text.

## Telling it what you know
- **`--exceptions FILE`** lists spellings that no rule would find. Each line is a word, several words or a whole name, such as `MacLeod`, whose capitals are used wherever it appears. Listing `Garcia Lopez` also lets "Garcia Lopez, Maria" be turned around, which is otherwise unclear. Listing `KC` makes "Alan Price KC" clear, and lets `possible` pair him with "A. Price".
- **`--titles FILE`** adds titles, such as `Cllr` or `Revd.`. Each line is one word, spelled as you want it printed. In both files, a line that begins with # is a comment.
- **`--decisions FILE`** says who is the same person. Write `same` or `different` in the `decision` column that `possible` prints, and pass that file. You can add any pair under `id_1` and `id_2`. **`possible` doesn't print your earlier decisions,** so add its new rows to your file, and don't save them over it.

## Limits
### A name gets the wrong spelling
These names aren't listed as unclear. Confirm such a spelling to keep it, though that won't change who it matches.
- **Letters after a name can be taken for a name or a title.** That happens in a name that's all in one case ("HELEN PRICE BSC" gives "Helen Price Bsc"), after only one name ("Dr Price FRCS"), or after a hyphen or a period ("Helen Price-KC"). It also happens if they look like initials, a name or a title, as in "Price, Helen B.A.", "Price, Helen DipEd", "Van Morrison, KC" and "Helen Price, FR".
- **So can letters before the comma.** "Le MD, Minh" gives "Minh Le Md", so type "Minh Le, MD".
- **A note becomes part of the name,** as in "John Smith (deceased)", "John Smith - Treasurer" and "Smith, Treasurer". Keep notes in a column of their own.
- **So does a title that isn't read,** as in "Smith, John [Mr]" and "Helen Price(Mrs)". Type it at the front, and list it if it isn't built in.
- **A name can be taken for a suffix.** "Peter Paul Mbe" gives "Peter Paul, MBE", and Senior and Vi are suffixes in "John Paul Senior" and "Tran Thi Vi". With Sr. listed as a title, "Nguyen, Sr. Vi" gives "Nguyen Sr. Vi", so type "Sr. Vi Nguyen".
- **A suffix can be taken for a name.** "Smith, John Vi" gives "John Vi Smith", and "Al Green, V" gives "V Al Green". Type the suffix last, with no comma.
- **Capitals are a guess that suits English names best.** "ANN Smith" stays as it is, "AJ SMITH" gives "Aj Smith", and "NGUYEN VAN MINH" gives "Nguyen van Minh". IJzerman and dell'Acqua need exceptions.

### An exception does nothing
- An exception with a comment or quotes on its line is accepted, but does nothing. Put each comment on a line of its own.
- The exception `John Paul Mba` is ignored for "JOHN PAUL MBA", who is grouped with John Paul. Obe is the same. Type the name as "John Paul Mba".

### A good name is listed as unclear
- Its last word may be letters, as in "Mary Ann SMITH". Type that word in mixed case.
- Its initials may be a degree or a title, as in "De Silva, M.D." and "Dr Smith, AJ". Type "M.D. De Silva" and "Dr AJ Smith". With PC listed as a title, "PC Smith" is unclear too, but "PC John Smith" isn't.

### Different people are in one group
Check a group before you merge it, and mark such a pair `different`.
- **Titles don't count, so Mr. John Smith and Mrs. John Smith are one group.** A given name that you list as a title doesn't count either, so with Dean listed, "Dean Smith" matches "Mr Smith".
- Initials can be taken for a degree or a title, so "Del Rio, M.D." matches "Mrs Del Rio", and "MR De Silva" matches "Mrs De Silva". The unclear "SMITH JR, M.D." matches "Mr Smith Jr".
- With Sr. listed as a title, the old cleaner's "Sr Walter Pruitt" matches Walter Pruitt.
- Placeholders such as "Unknown" are one group. Leave such names blank.
- Marking two J. Smiths `same`, one as John and one as Jane, groups John with Jane.
- `same` isn't refused for a suffix that the program doesn't read, so it can link "Jo Lee XIV" with "Jo Lee XV", or "Smith Senior, John" with "John Smith Jr.".

### A group is broken up
- If a group would hold a `different` pair or two different suffixes, only `same` links its contacts. `possible` then asks about them two at a time, so one `different` among 100 John Smiths gives nearly 5,000 rows.
- With Sr. listed as a title, "Sr. Sr. Maria Lopez" can break up her group in that way. Remove the repeated title.

### `possible` misses a pair, or suggests a wrong one
Add any pair that it misses to the decisions yourself.
- It doesn't know nicknames or misspellings, such as Bob for Robert or Smyth for Smith. It also misses "Ruiz, Maria del Carmen" for "Ruiz, Maria", and "Mary O Brien" for "Mary O'Brien".
- An unclear name, or one with no given name, is only paired with those that it matches.
- Listed letters stay in the name if they follow only one name, as in "Dr Price KC", or have a word after them. So "Helen Price BSc (Hons)" is paired with "Helen Hart BSc (Hons)", and not with "Helen Price".
- A listed word that looks like letters is taken for them. With `XI` and `DSouza` listed, "John Smith XI" is paired with "John Smith", and "Mary Ann DSouza" with "Mary Ann" but not with "M. DSouza".

## What's proved
These rules are proved for every run that finishes, whatever the Python returns. They take a file's cells to be what Stet's csv library says they are.
- **`tidy` prints your file with only its unconfirmed names changed,** each to the new cleaner's spelling. This relies on the last check below. That quotes, line endings and blank lines are kept is only tested.
- **The report keeps a confirmed spelling too, and confirming one never changes which contacts are grouped.** That assumes that Python folds the same text in the same way each time.
- **Two contacts who are read as having different generational suffixes are never in one group,** whatever the decisions say. This relies on the third check below. It's only tested for a suffix that's read because of an exception, or once the name is turned around.
- **A word such as Jr., Sr. or III always counts for that rule,** even in an unclear name, and no suffix counts unless some word could mean it. If you list the word as a title, that's only proved for a name with no other possible suffix. Finding those words, and telling whether Junior, Senior, I, V or VI is a suffix, are only tested.
- **Contacts marked `different` are never in one group, and those marked `same` always are.** Only `same` and matching names link anyone.
- **Matching names are in one group, unless it would hold a `different` pair or different suffixes.** Decisions are only refused for such a clash if `same` alone makes it. A misread name can still part a group, or get a right `same` refused.
- **`possible` never picks a pair that you've decided,** or two contacts in one group.
- **The report finds every group that would merge or split, once each, and no other.**
- **No command changes a file.** For the Python, that rests on Stet's sandbox, and not on a proof.

## What's checked on every call
It's proved that nothing gets past these checks. A name that fails one of the first three is left as typed and listed as unclear.
- Tidying a tidied name, with the same exceptions and titles, changes nothing.
- Tidying never adds, drops or swaps a letter. Finding the letters and ignoring their case are only tested.
- Tidying doesn't drop or change a generational suffix that was read in the typed name.
- The tidied list reads back with the right cells. If it didn't, `tidy` would print nothing and exit with 101.

## What's only tested
- The tests show that names get the right spelling, and aren't needlessly called unclear. A cleaner that gave up on every name would meet all the claims above. The main rules for titles, commas, initials and letters are tried on generated names.
- They show which names match, which includes keeping John Smith apart from John Smith Sr., and which pairs `possible` finds, whether or not a spelling is confirmed. The groups, the pairs and the report's merges and splits are compared with plain models.
- They cover reading your exceptions, titles and decisions and passing them on, the refusals, the exit codes, the old module, and the text that `report`, `duplicates` and `possible` print.
- The built program is run on the example above, on very long names, and on lists of 100,000 contacts, which take each command a few seconds.

`stet prove --thorough` proves the claims, and `stet test --thorough --scripts` runs the tests. To read the code, start at src/main.stet for the commands, and src/parser.stet for names. Each module's tests are beside it, and src/subjects/ has those that follow one kind of name through the program.
