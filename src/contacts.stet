// Reads the contact list, a CSV file, and writes it back with new spellings.
import csv
import unicode
import ./bad_lines { BadLine }

pub data Contact { id: Text, name: Text, is_confirmed: Bool = false }

pub type ContactList {
  pub readonly contacts: List<Contact>,
  pub readonly source: Text,
  name_column: Size,
  rows: List<Size>,  // Each contact's row in the source.
}
  claim are_listed_in(@contacts, cells(@source))
  claim column_of(cells(@source), "name") == @name_column

// The rows of a file, headings first, as the csv library's statement of RFC 4180 reads them.
pub spec fn cells(file: [u8]) -> List<List<List<u8>>> {
  csv.table_of(csv.without_bom(file, true), ',')
}

pub spec fn column_of(table: [List<List<u8>>], heading: [u8]) -> Int? {
  (try table.first()).find_where(cell => cell.trim().lower_ascii() == heading)
}

pub spec fn cell_under(table: [List<List<u8>>], heading: [u8], row: Int) -> List<u8>? {
  (try table.get(row)).get(try column_of(table, heading))
}

pub spec fn is_confirmed_row(table: [List<List<u8>>], row: Int) -> Bool {
  cell_under(table, "confirmed", row) is some(cell) and cell.trim().lower_ascii() == "yes"
}

// True if each row after the headings is one contact, in order, with its name exactly as it's
// typed.
pub spec fn are_listed_in(contacts: [Contact], table: [List<List<u8>>]) -> Bool {
  table.size == contacts.size + 1 and every at, contact in contacts {
    cell_under(table, "name", at + 1) is some(cell)
      and cell == contact.name
      and contact.is_confirmed == is_confirmed_row(table, at + 1)
  }
}

pub fn ContactList.parse(text: Str) -> ContactList {
  claim if succeeds { result.source == text }

  read_rows(text) catch csv.ParseError(e) {
    fail BadLine { line: e.line, problem: "{e.kind.message()}" }
  }
}

fn read_rows(text: Str) -> ContactList {
  claim if succeeds { result.source == text }

  var reader = csv.named_reader(text, ',')
  spec table = cells(text)
  spec headings = reader.names
  prove if headings.size > 0 {
    table.size > 0 and csv.table_of(reader.remaining(), ',') == table[1..]
  }

  prove if headings.size > 0 {
    headings.size == table[0].size and every at, heading in headings { heading == table[0][at] }
  }

  spec rest = reader.remaining()
  reader.rename_columns(name => name.trim().lower_ascii())
  prove reader.remaining() == rest and not reader.is_exact() and reader.separator_byte() == ','
  prove reader.names.size == headings.size
  prove every at, heading in headings { reader.names[at] == heading.trim().lower_ascii() }
  id_column = column(reader, "id")
  name_column = column(reader, "name")

  // If this were optional, a mistyped heading would have every confirmed spelling changed.
  confirmed_column = column(reader, "confirmed")

  prove column_of(table, "name") == name_column
  prove column_of(table, "confirmed") == confirmed_column
  var contacts = List<Contact>(), rows = List<Size>(), line_of_id = Map<Text, Int>()
  while reader.next() {
    invariant not reader.is_exact() and reader.separator_byte() == ','
    invariant contacts.size < table.size
    invariant csv.table_of(reader.remaining(), ',') == table[contacts.size + 1..]
    invariant every at, contact in contacts {
      cell_under(table, "name", at + 1) is some(cell)
        and cell == contact.name
        and contact.is_confirmed == is_confirmed_row(table, at + 1)
    }

    line = reader.line
    id = unicode.trim(reader.row[id_column])
    if id.is_empty() { fail BadLine { line, problem: "the id is blank" } }
    if line_of_id.get(id) is some(earlier) {
      fail BadLine { line, problem: "the id {id} is also on line {earlier}" }
    }

    is_confirmed = read_yes_or_no(reader.row[confirmed_column])
      else fail BadLine { line, problem: "confirmed has to be yes, no or blank" }
    line_of_id[id] = line
    contacts.push(Contact { id, name: reader.row[name_column], is_confirmed })
    rows.push(reader.row_number)
  }

  ContactList { contacts, source: text, name_column, rows }
}

fn column(reader: csv.Reader, name: Str) -> Size {
  reader.names.find_where(each => each == name)
    else fail BadLine { line: reader.line, problem: "there's no column named {name}" }
}

fn read_yes_or_no(cell: Str) -> Bool? {
  match cell.trim().lower_ascii() {
    "yes" => true
    "no" | "" => false
    else => none
  }
}

// Returns the headings, and each contact's cells with its spelling in place of its name.
pub fn ContactList.table(self, spellings: [Text]) -> (List<Text>, List<List<Text>>) {
  require spellings.size == @contacts.size

  var rows = csv.rows(@source, ',') catch _ { panic("the contacts were read from this text") }
  headings = rows.remove(0)
  for at, spelling in spellings { rows[at][@name_column] = spelling }
  (headings, rows)
}

// True if the two have the same shape and headings, and only differ in the column of names.
pub spec fn differ_only_in_names(before: [List<List<u8>>], after: [List<List<u8>>]) -> Bool {
  after.size == before.size and every row in 0..before.size {
    after[row].size == before[row].size and every at, cell in before[row] {
      after[row][at] == cell or (row > 0 and column_of(before, "name") == at)
    }
  }
}

// Returns the file with each contact's name respelled, and everything else as it was, byte for
// byte.
pub fn ContactList.respelled(self, spell: fn(Contact) -> Text) -> Text {
  claim differ_only_in_names(cells(@source), cells(result))
  claim every at, contact in @contacts {
    cell_under(cells(result), "name", at + 1) is some(cell) and cell == spell(contact)
  }

  spellings = @contacts.map(spell)
  var changes = List<csv.Change>()
  for at, spelling in spellings {
    if spelling != @contacts[at].name { changes.push(:set(@rows[at], @name_column, spelling)) }
  }

  written = csv.with_changes(@source, csv.Writer.for_programs(','), changes) catch _ {
    panic("these rows were read from this text")
  }

  // The library claims nothing of with_changes, but its reader is proved.
  is_right = reads_back(written, @source, @name_column, spellings) catch _ { false }
  if not is_right { panic("the tidied list doesn't read back as it should") }
  written
}

spec fn is_row_respelled(
  before: [List<u8>],
  after: [List<u8>],
  name_column: Int,
  name: [u8],
) -> Bool {
  after.size == before.size and every at, cell in after {
    cell == if at == name_column { name } else { before[at] }
  }
}

// Reports whether `written` has the cells of `source`, but for these spellings in the name column.
fn reads_back(written: Str, source: Str, name_column: Size, spellings: [Text]) -> Bool {
  spec before = cells(source)
  spec after = cells(written)
  claim if succeeds and result {
    before.size > spellings.size
      and after.size == spellings.size + 1
      and after[0] == before[0]
      and every at, spelling in spellings {
        is_row_respelled(before[at + 1], after[at + 1], name_column, spelling)
      }
  }

  var was = csv.reader(source, ','), now = csv.reader(written, ',')
  if not (was.next() and now.next() and was.row == now.row) { return false }
  prove before.size > 0 and after.size > 0 and after[0] == before[0]

  for at, spelling in spellings {
    invariant not was.is_exact() and was.separator_byte() == ','
    invariant not now.is_exact() and now.separator_byte() == ','
    invariant at < before.size and csv.table_of(was.remaining(), ',') == before[at + 1..]
    invariant at < after.size and csv.table_of(now.remaining(), ',') == after[at + 1..]
    invariant every done in 0..at {
      is_row_respelled(before[done + 1], after[done + 1], name_column, spellings[done])
    }

    if not (was.next() and now.next() and was.row.size == now.row.size) { return false }
    for column, cell in now.row {
      if cell != if column == name_column { spelling } else { was.row[column] } { return false }
    }
  }

  not now.next()
}
