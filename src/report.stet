// Writes a comparison as text for the membership office.
import printf
import unicode
import ./comparison { Comparison }
import ./contacts { Contact }

// A wider cell is shown whole, but doesn't widen its column for the other rows.
const max_column_width = 40

type Row = List<Text>

pub fn write(contacts: [Contact], found: Comparison) -> Text {
  var changed = List<Row>(), unclear = List<Row>()
  for at, contact in contacts {
    outcome = found.outcomes[at]
    if outcome.basis is :unclear { unclear.push([show(contact.id), show(contact.name)]) }
    if outcome.spelling == found.old_spellings[at] { continue }

    cells = [contact.id, contact.name, found.old_spellings[at], outcome.spelling]
    var row = cells.map(cell => show(cell))
    if outcome.basis is not :tidied { row.push("({outcome.basis.name})") }
    changed.push(row)
  }

  headings: List<Row> = [["id", "typed", "old cleaner", "new cleaner"]]
  members =
    List.filled_by(contacts.size, at => [show(contacts[at].id), show(found.outcomes[at].spelling)])
  merges = group_rows(found.merges, found.old_labels, "with", members)
  splits = group_rows(found.splits, found.new_labels, "from", members)

  "Contacts: {contacts.size}\n"
    + section("Changed spellings", changed.size, headings + changed)
    + section("Groups that would merge", found.merges.size, merges)
    + section("Groups that would split", found.splits.size, splits)
    + section("Unclear names, left as typed", unclear.size, unclear)
}

// Numbers each group, and lists its members. `labels` divides it into parts, and each part after
// the first begins with the word `link`.
fn group_rows(groups: [List<Int>], labels: [Int], link: Str, members: [[Text; 2]]) -> List<Row> {
  var rows = List<Row>()
  for index, group in groups {
    var lead = "{index + 1}."
    for _, part in group.group_by(at => labels[at]) {
      for at in part {
        rows.push([lead, members[at][0], members[at][1]])
        lead = ""
      }

      lead = link
    }
  }

  rows
}

fn section(title: Str, count: Int, rows: [Row]) -> Text {
  "\n{title}: {count}\n" + if count == 0 { "" } else { align(rows) }
}

fn align(rows: [Row]) -> Text {
  var widths = List<Int>()
  for row in rows {
    for column, cell in row {
      if column == widths.size { widths.push(0) }
      widths[column] = max(widths[column], min(unicode.display_width(cell), max_column_width))
    }
  }

  var text = ""
  for row in rows {
    for column, cell in row {
      text.add("  ")
      text.add(if column == row.size - 1 { cell } else { unicode.pad_end(cell, widths[column]) })
    }

    text.push('\n')
  }

  text
}

// Quotes a name whose spaces would go unseen, and stops one from forging a line of the report.
fn show(text: Str) -> Text {
  safe = printf.replace_control_chars(text)
  if safe.is_empty() or unicode.words(safe).join(" ") != safe { "\"{safe}\"" } else { safe }
}
