// Reads the contact list, a CSV file, and writes it back with new spellings.
import csv
import unicode

pub data Contact { id: Text, name: Text, is_confirmed: Bool = false }

pub type ContactList {
  pub readonly contacts: List<Contact>,
  pub readonly source: Text,
  name_column: Size,
  rows: List<Size>,  // Each contact's row in the source.
}
  claim are_listed_in(@contacts, cells(@source))
  claim column_of(cells(@source), "name") == @name_column

// The rows of a file, headings first, as the csv library's statement of RFC 4180 reads them.
pub spec fn cells(file: [u8]) -> List<List<List<u8>>> {
  csv.table_of(csv.without_bom(file, true), ',')
}

pub spec fn column_of(table: [List<List<u8>>], heading: [u8]) -> Int? {
  (try table.first()).find_where(cell => cell.trim().lower_ascii() == heading)
}

pub spec fn cell_under(table: [List<List<u8>>], heading: [u8], row: Int) -> List<u8>? {
  (try table.get(row)).get(try column_of(table, heading))
}

pub spec fn is_confirmed_row(table: [List<List<u8>>], row: Int) -> Bool {
  cell_under(table, "confirmed", row) is some(cell) and cell.trim().lower_ascii() == "yes"
}

// True if each row after the headings is one contact, in order, with its name exactly as it's
// typed.
pub spec fn are_listed_in(contacts: [Contact], table: [List<List<u8>>]) -> Bool {
  table.size == contacts.size + 1 and every at, contact in contacts {
    cell_under(table, "name", at + 1) is some(cell)
      and cell == contact.name
      and contact.is_confirmed == is_confirmed_row(table, at + 1)
  }
}

pub data BadContacts { line: Int, problem: Text }

pub fn ContactList.parse(text: Str) -> ContactList {
  claim if succeeds { result.source == text }

  read_rows(text) catch csv.ParseError(e) {
    fail BadContacts { line: e.line, problem: "{e.kind.message()}" }
  }
}

fn read_rows(text: Str) -> ContactList {
  claim if succeeds { result.source == text }

  var reader = csv.named_reader(text, ',')
  spec table = cells(text)
  spec headings = reader.names
  prove if headings.size > 0 {
    table.size > 0 and csv.table_of(reader.remaining(), ',') == table[1..]
  }

  prove if headings.size > 0 {
    headings.size == table[0].size and every at, heading in headings { heading == table[0][at] }
  }

  spec rest = reader.remaining()
  reader.rename_columns(name => name.trim().lower_ascii())
  prove reader.remaining() == rest and not reader.is_exact() and reader.separator_byte() == ','
  prove reader.names.size == headings.size
  prove every at, heading in headings { reader.names[at] == heading.trim().lower_ascii() }
  id_column = column(reader, "id")
  name_column = column(reader, "name")

  // If this were optional, a mistyped heading would have every confirmed spelling changed.
  confirmed_column = column(reader, "confirmed")

  prove column_of(table, "name") == name_column
  prove column_of(table, "confirmed") == confirmed_column
  var contacts = List<Contact>(), rows = List<Size>(), line_of_id = Map<Text, Int>()
  while reader.next() {
    invariant not reader.is_exact() and reader.separator_byte() == ','
    invariant contacts.size < table.size
    invariant csv.table_of(reader.remaining(), ',') == table[contacts.size + 1..]
    invariant every at, contact in contacts {
      cell_under(table, "name", at + 1) is some(cell)
        and cell == contact.name
        and contact.is_confirmed == is_confirmed_row(table, at + 1)
    }

    line = reader.line
    id = unicode.trim(reader.row[id_column])
    if id.is_empty() { fail BadContacts { line, problem: "the id is blank" } }
    if line_of_id.get(id) is some(earlier) {
      fail BadContacts { line, problem: "the id {id} is also on line {earlier}" }
    }

    is_confirmed = read_yes_or_no(reader.row[confirmed_column])
      else fail BadContacts { line, problem: "confirmed has to be yes, no or blank" }
    line_of_id[id] = line
    contacts.push(Contact { id, name: reader.row[name_column], is_confirmed })
    rows.push(reader.row_number)
  }

  ContactList { contacts, source: text, name_column, rows }
}

fn column(reader: csv.Reader, name: Str) -> Size {
  reader.names.find_where(each => each == name)
    else fail BadContacts { line: reader.line, problem: "there's no column named {name}" }
}

fn read_yes_or_no(cell: Str) -> Bool? {
  match cell.trim().lower_ascii() {
    "yes" => true
    "no" | "" => false
    else => none
  }
}

// Returns the file with each contact's name respelled, and everything else as it was, byte for
// byte.
pub fn ContactList.respelled(self, spell: fn(Contact) -> Text) -> Text {
  var changes = List<csv.Change>()
  for at, contact in @contacts {
    spelling = spell(contact)
    if spelling != contact.name { changes.push(:set(@rows[at], @name_column, spelling)) }
  }

  csv.with_changes(@source, csv.Writer.for_programs(','), changes) catch _ {
    panic("these rows were read from this text")
  }
}
