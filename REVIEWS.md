# Reviews
Since these reviews, bugs 1 to 3 of the first and bug 1 of the second have been fixed, and so have the repeated option and "Nguyen, Thi Vi". The owner has left the other findings as they are.

## 2027-01-07, after `--titles` (commit 0c649a3)
I ran the built program on some 400 hand-picked names, with and without listed titles, and on 450,000 jumbled ones, with no panic and no spelling that changed when tidied again. Listing titles changed no name without that word. I also compared confirmed names with the same names unconfirmed, and tried odd and cut-off files, pipes, links, a full disk, and the program's own output as its input. A million contacts took 15 to 37 s, and names of 30,000 words under a second.

### Bugs, worst first
**1. The family name Senior is taken for a suffix once the name is turned around, so different people are merged.** No options are needed.
- Input: the contacts "Senior, John Paul" and "John Paul Sr.".
- Right: they stay apart, as under the old cleaner. The comma shows that Senior is the first one's family name, and the other's is Paul. Calling the first unclear would do too.
- Seen: `duplicates` groups them, and `report` lists a merge and no unclear name. Listing `John Paul Senior` as an exception doesn't help.
- Likewise, `possible` doesn't pair "Senior, Tom A." with "Senior, Tom" or "Senior, T.", though it does with Smith for Senior. And `same` for "Senior, Tom A." and "Senior, Tom A. Jr." is refused for "different generational suffixes", though only one has a suffix.

**2. Two titles in one pair of brackets are put inside the name, with no warning.**
- Input: "Smith, John (Rev Dr)". Or, with `Revd.` and `Canon` listed, "Smith, John (Revd Canon)", "John Smith (Revd Canon)", "John Jones (Revd Canon)" and "John Smith".
- Right: "Rev. Dr. John Smith" and "Revd. Canon John Smith", both duplicates of John Smith. At the least they should be unclear. NOTES.md says so of a title that would be left inside the name, and "Smith, John Rev Dr" is.
- Seen: "John (Rev Dr) Smith" and "John (Revd Canon) Smith", the fault that the ticket reported for "(Cllr)". "John Smith (Revd Canon)" stays. None is unclear, or the duplicate of John Smith. `possible` pairs "John Smith (Revd Canon)" with "John Jones (Revd Canon)", and not with John Smith.

**3. Confirming a name can part it from the very same name.**
- Input: two contacts typed "Senior, Mary Ann", one of them confirmed. Or two typed "Smith V, John".
- Right: one group. NOTES.md says "A confirmed name is matched as any other is."
- Seen: `duplicates` and `possible` print no rows, and `report` lists a split.

**4. With `Sr.` listed, a Sister whose given name is Vi has her name mangled.**
- Input: "Nguyen, Sr. Vi" and "Vi Nguyen".
- Right: "Sr. Vi Nguyen", in a group with Vi Nguyen. README.md says that Sr. is the title in front of a name, as in "Lopez, Sr. Maria", and "Nguyen, Sgt. Vi" gives "Sgt. Vi Nguyen".
- Seen: "Nguyen Sr. Vi", which isn't unclear, and which neither `duplicates` nor `possible` pairs with Vi Nguyen. "Santos, Sr. Junior" gives "Santos Sr. Junior".

**5. With `Sr.` listed, one doubled title breaks up everybody's group.** A title column that's been joined to a name column gives such names.
- Input: "Sr. Sr. Maria Lopez", "Sr. Maria Lopez", and "Maria Lopez" twice.
- Right: one group of four, as with Sgt. for Sr. A listed Sr. only clashes with a different suffix, and there's none here.
- Seen: `duplicates` prints no group, not even the two plain Maria Lopezes. `same` for the first two is refused for "different generational suffixes".

### For the owner to decide
These follow the written rules or limits, or no rule covers them, but each could hurt a user. I saw each one.
- **An option that's given twice loses its first file, with no warning.** With `--decisions old.csv --decisions new.csv`, a pair marked `different` in old.csv is in one group. `--titles` does the same. Should that be refused?
- **A second given name that may be a suffix is put after the family name.** "Nguyen, Thi Vi" gives "Thi Nguyen Vi", and "NGUYEN, THI VI" gives "Thi Nguyen VI". Neither is unclear, and the old cleaner had them right.
- **With `Sr.` listed, a father can be merged with a son who uses no suffix.** "Pruitt, Sr. Walter" and "Sr Walter Pruitt" are grouped with "Walter Pruitt", and split from "Walter Pruitt Sr.". The other way round, "Lopez, Maria (Sr.)" isn't the duplicate of "Sr. Maria Lopez", though `possible` asks. This is the open question in NOTES.md.
- **A title that's listed in capitals often isn't read.** With `PC` and `DCI` listed, "PC Smith" and "Smith, John (DCI)" are unclear, though they're typed just as listed. So is "Smith, John (CLLR)".
- **Titles don't count, so couples are merged.** "Mr Smith" and "Mrs Smith" are one group, and with `Dean` listed, so is "Smith, Dean".
- **A note or letters after a name become part of it, and it isn't unclear.** "Smith, John O.B.E." gives "John O.B.E. Smith", "Smith, Jane (née Jones)" gives "Jane (née Jones) Smith", and "John Smith - Treasurer" gives "John Smith-Treasurer". `possible` pairs "John Smith (deceased)" with "John Brown (deceased)", and not with John Smith.
- **A space for an apostrophe hides a duplicate.** "Mary O Brien" neither matches "Mary O'Brien" nor is suggested for her.

## 2027-01-07, a second look (commit 63eb8cd)
The code hasn't changed, so the bugs above are still open. I built 270,000 names from known parts, in ten layouts and three cases, and looked for forms of one name that were parted, and different names that were grouped. That found the bugs below.

Nothing went wrong with 1,000 oddly laid out CSV files, with `possible`'s output fed back as decisions, with odd Python and locale settings, or with six runs at once. If its Python is missing or killed, the program says so and prints nothing. 100,000 contacts with 100,000 exceptions or 22,000 decisions took under 5 s.

### Bugs, worst first
**1. After a family name of two words and a comma, initials or a given name can be taken for a suffix or a title.** No options are needed, and none of these is unclear.
- Input: "del Rio, V.", "di Marco, I.", "St. John, V." and "Mac Leod, I.". Or "De Silva, M.D.", "VAN DER BERG, M.D.", "Da Silva, Junior", "Van Dyke, JR" and "De Silva, MR".
- Right: "V. del Rio", "M.D. De Silva" and so on, as "del Rio, A." and "de Silva, M.D." are turned around. README.md calls each of these a single family name, and NOTES.md says that one with particles "counts as one word before a comma". The last two should be unclear, as "Ewing, JR" is.
- Seen: "Del Rio V.", "Di Marco I.", "St. John V." and "Mac Leod I.", and then "De Silva, M.D.", "Van der Berg, M.D.", "Da Silva Junior", "Van Dyke Jr." and "Mr. De Silva". The old cleaner had the order right each time.
- So "VAN DER BERG, M.D." is grouped with "Mrs van der Berg", and "De Silva, M.D." with "Mrs De Silva" but not with "M.D. De Silva". "del Rio, V." is split from "V. del Rio", and `possible` doesn't ask. `same` for "del Rio, V." and "del Rio, Victor Jr." is refused for "different generational suffixes".
- Listing the family name doesn't help. With `Garcia Lopez` listed, "Garcia Lopez, A." is turned around, but "Garcia Lopez, V." gives "Garcia Lopez V.".

**2. An exception for a whole name is ignored if the family name is Obe or Mba, and its owner is merged with someone else.**
- Input: the exception `John Paul Mba`, and the contacts "JOHN PAUL MBA", "John Paul Mba" and "John Paul". Likewise `Mary Ann Obe` and "MARY ANN OBE".
- Right: "John Paul Mba", in a group with the second contact, as under the old cleaner. NOTES.md says that "an exception beats the rules", and README.md gives such a limit only for Mbe.
- Seen: "John Paul, MBA", which isn't unclear. It's grouped with John Paul, and split from John Paul Mba, and `possible` doesn't ask.

**3. Some unclear names match names with other words.** This is rare.
- Input: "SMITH JR, M.D.", "SMITH PHD, JUNIOR" and "Mr Smith Jr".
- Right: no group. The first two are listed as unclear, and NOTES.md says that such a name "only matches a name with all the same words".
- Seen: all three are one group. "Smith Jr, M.D.", which has the same words as the first, isn't in it.

### For the owner to decide
These follow the written rules or limits, or no rule covers them, but each could hurt a user. I saw each one.
- **Two right answers can merge two people.** With two contacts typed "J. Smith", mark one `same` as John Smith and the other `same` as Jane Smith. John and Jane are then one group, with no warning, unless a `different` parts them.
- **`possible` misses a name whose given name may be a particle.** It doesn't pair "Ruiz, Maria del Carmen" with "Ruiz, Maria", or "Zhang, Wei Bin" with "Zhang, W.", though the comma shows the family name. It pairs "B. Zhang" with "Bin Zhang", but not with "Dr Bin Zhang", so there a title does count.
- **Letters before the comma become the family name if the real one is also a particle or a title.** "Le MD, Minh" gives "Minh Le Md", "Das OBE, Anita" gives "Anita Das Obe", and with `Bishop` listed, "Bishop OBE, John" gives "Bishop John Obe". None is unclear, as "Smith MD, John" is, or is paired with the plain name.
- **An exception with anything else on its line is accepted, and does nothing.** `MacLeod # Euan`, `"ffolkes"` and `- DeShawn` are such lines. Should they be refused, as in the titles?
- **A title with other punctuation is put in the name, and it isn't unclear.** "Smith, John [Mr]" gives "John [Mr] Smith", "Smith, John - Mr" gives "John-Mr Smith", and with `Cllr` listed, "Cllr, John Smith" gives "John Smith Cllr".
- **Some couples aren't unclear.** "John or Jane Smith" gives "John Or Jane Smith", and "Dr John Smith Mrs Jane Smith" is read as one person.
- **Placeholders are duplicates.** Everyone entered as "Unknown" is one group, and so is everyone entered as "N/A", or as "Smith, ?".
- **A mark inside a word starts a new one.** "Marcel·lí Puig" gives "Marcel·Lí Puig", and "Chris(topher) Lee" gives "Chris(Topher) Lee". The old cleaner left both alone. And "Mary OʼBrien", with the apostrophe U+02BC, neither matches "Mary O'Brien" nor is suggested for her.
