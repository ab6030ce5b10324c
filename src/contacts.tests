const file = "\u{feff}Town, Name ,ID,Confirmed\r\n\"Ayr\",\"LEE,\nJO\",1,\r\n\r\nRye, bell hooks , 2 ,YES\r\nEly,al,3,no"

test "columns are found by name, and names are read exactly" {
  expect ContactList.parse(file).contacts == [
    Contact { id: "1", name: "LEE,\nJO" },
    Contact { id: "2", name: " bell hooks ", is_confirmed: true },
    Contact { id: "3", name: "al" },
  ]
}

test "respelling changes nothing but names" {
  list = ContactList.parse(file)
  expect list.respelled(contact => contact.name) == file
  expect list.respelled(contact => if contact.id == "3" { "Al, PhD" } else { contact.name })
    == file.replace(",al,", ",\"Al, PhD\",")
}

test "any spelling can be read back" (spelling: Text) {
  written = ContactList.parse(file).respelled(_ => spelling)
  expect ContactList.parse(written).contacts.map(contact => contact.name)
    == [spelling, spelling, spelling]
}

fn problem(text: Str) -> Text {
  _ = ContactList.parse(text) catch e { return "{e.line}: {e.problem}" }
  "none"
}

test "a list with a mistake is refused" {
  expect problem("") == "1: there's no column named id"
  expect problem("id,name,confrimed\n1,Jo,yes") == "1: there's no column named confirmed"
  expect problem("id,name,confirmed\n1,Jo,maybe") == "2: confirmed has to be yes, no or blank"
  expect problem("id,name,confirmed\n ,Jo,") == "2: the id is blank"
  expect problem("id,name,confirmed\n1,Jo,\n1,Al,") == "3: the id 1 is also on line 2"
  expect problem("id,name,confirmed\n1,Lee, Jo,").starts_with("2: ")
  expect problem("id,name,Name,confirmed").starts_with("1: ")
}
