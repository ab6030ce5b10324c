const file = "\u{feff}Town, Name ,ID,Confirmed\r\n\"Ayr\",\"LEE,\nJO\",1,\r\n\r\nRye, bell hooks , 2 ,YES\r\nEly,al,3,no"

test "columns are found by name, and names are read exactly" {
  expect ContactList.parse(file).contacts == [
    Contact { id: "1", name: "LEE,\nJO" },
    Contact { id: "2", name: " bell hooks ", is_confirmed: true },
    Contact { id: "3", name: "al" },
  ]
}

test "respelling changes nothing but names" {
  list = ContactList.parse(file)
  expect list.respelled(contact => contact.name) == file
  expect list.respelled(contact => if contact.id == "3" { "Al, PhD" } else { contact.name })
    == file.replace(",al,", ",\"Al, PhD\",")
}

test "any spelling can be read back" (spelling: Text) {
  written = ContactList.parse(file).respelled(_ => spelling)
  expect ContactList.parse(written).contacts.map(contact => contact.name)
    == [spelling, spelling, spelling]
}

// A row's id is its position. The blank lines come before it.
data Row { name: Text, note: Text, is_quoted: Bool, blank_lines: u8, spelling: Text? }

// A plain writer, which quotes a cell if it was quoted or has to be.
fn cell_text(text: Str, is_quoted: Bool) -> Text {
  if is_quoted or needs_quotes(text) { "\"{text.replace("\"", "\"\"")}\"" } else { text }
}

// Quotes also keep a cell's first character from being taken for a byte-order mark.
fn needs_quotes(text: Str) -> Bool {
  text.starts_with("\u{feff}") or text.bytes.any(byte => byte is ',' | '"' | '\r' | '\n')
}

test "respelling keeps every other byte, however the file is laid out" (
  rows: List<Row>,
  is_crlf: Bool,
  has_last_ending: Bool,
) {
  ending = if is_crlf { "\r\n" } else { "\n" }
  var typed = "{ending}note,name,id,confirmed", expected = copy typed
  for id, row in rows {
    start = ending.repeat(1 + row.blank_lines % 3) + cell_text(row.note, row.is_quoted)
    typed.add("{start},{cell_text(row.name, row.is_quoted)},{id},")
    was_quoted = row.is_quoted or needs_quotes(row.name)
    expected.add("{start},{cell_text(row.spelling else row.name, was_quoted)},{id},")
  }

  end = if has_last_ending { ending } else { "" }
  written = ContactList.parse(typed + end).respelled(contact => {
    rows[contact.id.to_int() else panic("the ids are numbers")].spelling else contact.name
  })

  expect written == expected + end
}

test "the check on the output refuses any other change" {
  source = "id,name\n1,jo\n2,al\n"
  expect reads_back("id,name\r\n1,\"Jo\"\n2,Al", source, 1, ["Jo", "Al"])

  written = each(
    "",
    "id,Name\n1,Jo\n2,Al\n",
    "id,name\n1,Al\n2,Jo\n",
    "id,name\n1,Jo\n3,Al\n",
    "id,name\n1,Jo\n",
    "id,name\n1,Jo\n2,Al\n2,Al\n",
    "id,name\n1,Jo\n2,Al,\n",
    source,
  )

  expect not reads_back(written, source, 1, ["Jo", "Al"])
}

fn problem(text: Str) -> Text {
  _ = ContactList.parse(text) catch e { return "{e.line}: {e.problem}" }
  "none"
}

test "a list with a mistake is refused" {
  expect problem("") == "1: there's no column named id"
  expect problem("id,name,confrimed\n1,Jo,yes") == "1: there's no column named confirmed"
  expect problem("id,name,confirmed\n1,Jo,maybe") == "2: confirmed has to be yes, no or blank"
  expect problem("id,name,confirmed\n ,Jo,") == "2: the id is blank"
  expect problem("id,name,confirmed\n1,Jo,\n1,Al,") == "3: the id 1 is also on line 2"
  expect problem("id,name,confirmed\n1,Lee, Jo,").starts_with("2: ")
  expect problem("id,name,Name,confirmed").starts_with("1: ")
}
