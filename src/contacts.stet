// Reads the contact list, a CSV file, and writes it back with new spellings.
import csv
import unicode

pub data Contact { id: Text, name: Text, is_confirmed: Bool = false }

pub type ContactList {
  pub readonly contacts: List<Contact>,
  source: Text,
  name_column: Size,
  rows: List<Size>,  // Each contact's row in the source.
}

pub data BadContacts { line: Int, problem: Text }

pub fn ContactList.parse(text: Str) -> ContactList {
  read_rows(text) catch csv.ParseError(e) {
    fail BadContacts { line: e.line, problem: "{e.kind.message()}" }
  }
}

fn read_rows(text: Str) -> ContactList {
  var reader = csv.named_reader(text, ',')
  reader.rename_columns(name => name.trim().lower_ascii())
  id_column = column(reader, "id")
  name_column = column(reader, "name")

  // If this were optional, a mistyped heading would have every confirmed spelling changed.
  confirmed_column = column(reader, "confirmed")

  var contacts = List<Contact>(), rows = List<Size>(), line_of_id = Map<Text, Int>()
  while reader.next() {
    line = reader.line
    id = unicode.trim(reader.row[id_column])
    if id.is_empty() { fail BadContacts { line, problem: "the id is blank" } }
    if line_of_id.get(id) is some(earlier) {
      fail BadContacts { line, problem: "the id {id} is also on line {earlier}" }
    }

    is_confirmed = read_yes_or_no(reader.row[confirmed_column])
      else fail BadContacts { line, problem: "confirmed has to be yes, no or blank" }
    line_of_id[id] = line
    contacts.push(Contact { id, name: reader.row[name_column], is_confirmed })
    rows.push(reader.row_number)
  }

  ContactList { contacts, source: text, name_column, rows }
}

fn column(reader: csv.Reader, name: Str) -> Size {
  reader.names.find_where(each => each == name)
    else fail BadContacts { line: reader.line, problem: "there's no column named {name}" }
}

fn read_yes_or_no(cell: Str) -> Bool? {
  match cell.trim().lower_ascii() {
    "yes" => true
    "no" | "" => false
    else => none
  }
}

// Returns the file with each contact's name respelled, and everything else as it was, byte for
// byte.
pub fn ContactList.respelled(self, spell: fn(Contact) -> Text) -> Text {
  var changes = List<csv.Change>()
  for at, contact in @contacts {
    spelling = spell(contact)
    if spelling != contact.name { changes.push(:set(@rows[at], @name_column, spelling)) }
  }

  csv.with_changes(@source, csv.Writer.for_programs(','), changes) catch _ {
    panic("these rows were read from this text")
  }
}
