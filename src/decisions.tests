fn read(text: Str) -> Decisions {
  ids: List<Text> = ["M1", "M2", "M3"]
  Decisions.parse(text, ids.map(id => Contact { id, name: "Jo Lee" }))
}

test "columns are found by name, and case and spaces don't matter in a decision" {
  file =
    "\u{feff}ID_2,note, Decision ,id_1\r\nM2,\"a,\nb\",SAME, M1\u{a0}\r\n\r\nM1,, Different ,M3"
  expect read(file) == Decisions { same: [(0, 1)], different: [(2, 0)] }
}

test "a row with a blank decision is skipped, whatever its ids" {
  expect read("decision,id_1,id_2\n,M1,M2\n ,M9,M9\n,,\n") == Decisions {}
}

test "columns that had no heading in the contact list may be repeated" {
  expect read("decision,id_1,id_2,_1,_2,_1,_2,,\nsame,M1,M2,,,,,,").same == [(0, 1)]
}

fn problem(text: Str) -> Text {
  _ = read(text) catch e { return "{e.line}: {e.problem}" }
  "none"
}

test "a mistake in the headings is refused" {
  expect problem("") == "1: there's no column named decision"
  expect problem("decision,id,id_2") == "1: there's no column named id_1"
  expect problem("\ndecision,id_1\n") == "2: there's no column named id_2"
  expect problem("decision,id_1,id_2,Decision") == "1: {csv.ErrorKind.duplicate_column.message()}"
}

test "a mistake in a row is refused with its line" {
  start = "decision,id_1,id_2,note\nsame,M1,M2,\"two\nlines\"\n"
  expect problem(start + "maybe,M1,M2,") == "4: the decision has to be same, different or blank"
  expect problem(start + "same,m1,M2,") == "4: no contact has the id m1"
  expect problem(start + "different,M1,M4,") == "4: no contact has the id M4"
  expect problem(start + "same,M1, ,") == "4: an id is blank"
  expect problem(start + each("same", "different") + ",M3, M3,")
    == "4: the id M3 is paired with itself"
  expect problem(start + each("same,M1,M2", "same,M1,M2,,"))
    == "4: {csv.ErrorKind.wrong_cell_count.message()}"
  expect problem(start + "same,M1,M2,\"") == "4: {csv.ErrorKind.unclosed_quote.message()}"
}
