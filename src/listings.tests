import ./decisions { Decisions }
import ./house_style { HouseStyle }

fn duplicates_in(file: Str) -> Text {
  list = ContactList.parse(file)
  write_duplicates(list, grouping.of(list.contacts, HouseStyle.built_in(), Decisions {}))
}

const odd_file = "\u{feff}\"Town, county\", Name ,ID,Confirmed,,\r\n"
  + "\"Ayr\",\"LEE, JO\", 1 ,No,=1+1,\r\n\r\n"
  + "\"a \"\"b\"\"\r\nc\", jo lee ,2,YES,,x"

test "duplicates keeps headings and cells exactly, and only the quotes that are needed" {
  expect duplicates_in(odd_file)
    == "group,\"Town, county\", Name ,ID,Confirmed,,\n"
      + "1,Ayr,Jo Lee, 1 ,No,=1+1,\n"
      + "1,\"a \"\"b\"\"\r\nc\", jo lee ,2,YES,,x\n"
}

test "duplicates prints the headings even if there are none" {
  expect duplicates_in("id,name,confirmed" + each("", "\n1,Jo Lee,\n2,,\n3,,"))
    == "group,id,name,confirmed\n"
}

fn pairs_in(file: Str, pairs: [Pair]) -> Text {
  list = ContactList.parse(file)
  write_pairs(list, grouping.of(list.contacts, HouseStyle.built_in(), Decisions {}), pairs)
}

test "pairs have trimmed headings, even if there are none, and exact cells" {
  headings = `decision,"Town, county_1","Town, county_2",Name_1,Name_2,ID_1,ID_2,`
    + "Confirmed_1,Confirmed_2,_1,_2,_1,_2\n"
  expect pairs_in(odd_file, []) == headings
  expect pairs_in(odd_file, [(0, 1)])
    == headings + ",Ayr,\"a \"\"b\"\"\r\nc\",Jo Lee, jo lee , 1 ,2,No,YES,=1+1,,,x\n"
}

fn expect_usable_as_decisions(list: ContactList) {
  printed = pairs_in(list.source, [(0, 1)])
  expect Decisions.parse(printed, list.contacts) == Decisions {}
  filled_in = csv.with_changes(printed, csv.Writer.for_programs(','), [:set(2, 0, "same")])
  expect Decisions.parse(filled_in, list.contacts) == Decisions { same: [(0, 1)] }
}

test "pairs can be used as decisions, even if two columns have no heading" {
  expect_usable_as_decisions(ContactList.parse(odd_file))
  expect_usable_as_decisions(ContactList.parse("id,name,confirmed,decision,id_1\n1,,,,\n2,,,,"))
}

test "pairs can be used as decisions, whatever the headings, ids and cells are" (
  headings: (Text, Text),
  cell: Text,
) {
  var file = csv.Writer.for_programs(',')
  file.write_row(["id", "name", "confirmed", headings.0, headings.1])
  for id in ["{cell}1", "{cell}2"] { file.write_row([id, "Jo Lee", "", cell, ""]) }

  // A list that repeats a heading is refused.
  list = ContactList.parse(file.take_text()) catch e {
    expect e.problem == "{csv.ErrorKind.duplicate_column.message()}"
    return
  }

  expect_usable_as_decisions(list)
}
