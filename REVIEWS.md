# Reviews

## 2027-01-07, after `--titles` (commit 0c649a3)
I ran the built program on some 400 hand-picked names, with and without listed titles, and on 450,000 jumbled ones, with no panic and no spelling that changed when tidied again. Listing titles changed no name without that word. I also compared confirmed names with the same names unconfirmed, and tried odd and cut-off files, pipes, links, a full disk, and the program's own output as its input. A million contacts took 15 to 37 s, and names of 30,000 words under a second.

### Bugs, worst first
**1. The family name Senior is taken for a suffix once the name is turned around, so different people are merged.** No options are needed.
- Input: the contacts "Senior, John Paul" and "John Paul Sr.".
- Right: they stay apart, as under the old cleaner. The comma shows that Senior is the first one's family name, and the other's is Paul. Calling the first unclear would do too.
- Seen: `duplicates` groups them, and `report` lists a merge and no unclear name. Listing `John Paul Senior` as an exception doesn't help.
- Likewise, `possible` doesn't pair "Senior, Tom A." with "Senior, Tom" or "Senior, T.", though it does with Smith for Senior. And `same` for "Senior, Tom A." and "Senior, Tom A. Jr." is refused for "different generational suffixes", though only one has a suffix.

**2. Two titles in one pair of brackets are put inside the name, with no warning.**
- Input: "Smith, John (Rev Dr)". Or, with `Revd.` and `Canon` listed, "Smith, John (Revd Canon)", "John Smith (Revd Canon)", "John Jones (Revd Canon)" and "John Smith".
- Right: "Rev. Dr. John Smith" and "Revd. Canon John Smith", both duplicates of John Smith. At the least they should be unclear. NOTES.md says so of a title that would be left inside the name, and "Smith, John Rev Dr" is.
- Seen: "John (Rev Dr) Smith" and "John (Revd Canon) Smith", the fault that the ticket reported for "(Cllr)". "John Smith (Revd Canon)" stays. None is unclear, or the duplicate of John Smith. `possible` pairs "John Smith (Revd Canon)" with "John Jones (Revd Canon)", and not with John Smith.

**3. Confirming a name can part it from the very same name.**
- Input: two contacts typed "Senior, Mary Ann", one of them confirmed. Or two typed "Smith V, John".
- Right: one group. NOTES.md says "A confirmed name is matched as any other is."
- Seen: `duplicates` and `possible` print no rows, and `report` lists a split.

**4. With `Sr.` listed, a Sister whose given name is Vi has her name mangled.**
- Input: "Nguyen, Sr. Vi" and "Vi Nguyen".
- Right: "Sr. Vi Nguyen", in a group with Vi Nguyen. README.md says that Sr. is the title in front of a name, as in "Lopez, Sr. Maria", and "Nguyen, Sgt. Vi" gives "Sgt. Vi Nguyen".
- Seen: "Nguyen Sr. Vi", which isn't unclear, and which neither `duplicates` nor `possible` pairs with Vi Nguyen. "Santos, Sr. Junior" gives "Santos Sr. Junior".

**5. With `Sr.` listed, one doubled title breaks up everybody's group.** A title column that's been joined to a name column gives such names.
- Input: "Sr. Sr. Maria Lopez", "Sr. Maria Lopez", and "Maria Lopez" twice.
- Right: one group of four, as with Sgt. for Sr. A listed Sr. only clashes with a different suffix, and there's none here.
- Seen: `duplicates` prints no group, not even the two plain Maria Lopezes. `same` for the first two is refused for "different generational suffixes".

### For the owner to decide
These follow the written rules or limits, or no rule covers them, but each could hurt a user. I saw each one.
- **An option that's given twice loses its first file, with no warning.** With `--decisions old.csv --decisions new.csv`, a pair marked `different` in old.csv is in one group. `--titles` does the same. Should that be refused?
- **A second given name that may be a suffix is put after the family name.** "Nguyen, Thi Vi" gives "Thi Nguyen Vi", and "NGUYEN, THI VI" gives "Thi Nguyen VI". Neither is unclear, and the old cleaner had them right.
- **With `Sr.` listed, a father can be merged with a son who uses no suffix.** "Pruitt, Sr. Walter" and "Sr Walter Pruitt" are grouped with "Walter Pruitt", and split from "Walter Pruitt Sr.". The other way round, "Lopez, Maria (Sr.)" isn't the duplicate of "Sr. Maria Lopez", though `possible` asks. This is the open question in NOTES.md.
- **A title that's listed in capitals often isn't read.** With `PC` and `DCI` listed, "PC Smith" and "Smith, John (DCI)" are unclear, though they're typed just as listed. So is "Smith, John (CLLR)".
- **Titles don't count, so couples are merged.** "Mr Smith" and "Mrs Smith" are one group, and with `Dean` listed, so is "Smith, Dean".
- **A note or letters after a name become part of it, and it isn't unclear.** "Smith, John O.B.E." gives "John O.B.E. Smith", "Smith, Jane (née Jones)" gives "Jane (née Jones) Smith", and "John Smith - Treasurer" gives "John Smith-Treasurer". `possible` pairs "John Smith (deceased)" with "John Brown (deceased)", and not with John Smith.
- **A space for an apostrophe hides a duplicate.** "Mary O Brien" neither matches "Mary O'Brien" nor is suggested for her.
