// Writes the duplicates as CSV, with names as `tidy` spells them and other cells as they were.
import csv
import ./contacts { ContactList }
import ./grouping { Grouping }
import ./groups

// Lists every contact in a group of two or more.
pub fn write_duplicates(list: ContactList, grouped: Grouping) -> Text {
  (headings, rows) = list.table(grouped.spellings())
  var out = csv.Writer.for_programs(',', line_ending: :lf)
  out.write_row(["group"] + headings)
  for index, members in groups.members_of(grouped.labels).filter(members => members.size > 1) {
    for at in members { out.write_row(["{index + 1}"] + rows[at]) }
  }

  out.take_text()
}
