// Writes groups and pairs as CSV, with names as `tidy` spells them and other cells as they were.
import csv
import ./contacts { ContactList }
import ./grouping { Grouping }
import ./groups { Pair }

// Lists every contact in a group of two or more.
pub fn write_duplicates(list: ContactList, grouped: Grouping) -> Text {
  (headings, rows) = list.table(grouped.spellings())
  var out = csv.Writer.for_programs(',', line_ending: :lf)
  out.write_row(["group"] + headings)
  for index, members in groups.members_of(grouped.labels).filter(members => members.size > 1) {
    for at in members { out.write_row(["{index + 1}"] + rows[at]) }
  }

  out.take_text()
}

// Lists each pair side by side, in a form that can be filled in and read as decisions.
pub fn write_pairs(list: ContactList, grouped: Grouping, pairs: [Pair]) -> Text {
  (headings, rows) = list.table(grouped.spellings())
  var out = csv.Writer.for_programs(',', line_ending: :lf)
  write_side_by_side(edit out, "decision", numbered(headings, 1), numbered(headings, 2))
  for (a, b) in pairs { write_side_by_side(edit out, "", rows[a], rows[b]) }
  out.take_text()
}

fn numbered(headings: [Text], number: Int) -> List<Text> {
  headings.map(heading => "{heading.trim()}_{number}")
}

fn write_side_by_side(edit out: csv.Writer, lead: Str, earlier: [Text], later: [Text]) {
  out.write_cell(lead)
  for column, cell in earlier {
    out.write_cell(cell)
    out.write_cell(later[column])
  }

  out.end_row()
}
