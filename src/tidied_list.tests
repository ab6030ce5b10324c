import csv
import ./helpers { style_with }

fn tidied(file: Str) -> Text { write(ContactList.parse(file), style_with("MacLeod")) }

test "only the names that aren't confirmed change, though other cells look like them" {
  file = """
    partner,CONFIRMED,id, Name
    "macleod, jo", Yes ,jo lee," macleod,  jo "
    "macleod, jo",no,yes,"MACLEOD, JO"
    yes,,al lee,al LEE

    """

  expect tidied(file) == file.replace("MACLEOD, JO", "Jo MacLeod").replace("al LEE", "Al Lee")
}

test "a confirmed name gets through whatever it holds, and a second run changes no byte" (
  name: Text,
) {
  var writer = csv.Writer.for_programs(',')
  writer.write_row(["id", "name", "confirmed"])
  writer.write_row(["1", "lee, {name}", "yes"])
  confirmed = writer.take_text()
  writer.write_row(["2", "lee, {name}", "no"])

  once = tidied(confirmed + writer.take_text())
  expect once.starts_with(confirmed)
  expect tidied(once) == once
}
