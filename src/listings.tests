import ./decisions { Decisions }
import ./exceptions { Exceptions }

fn duplicates_in(file: Str) -> Text {
  list = ContactList.parse(file)
  write_duplicates(list, grouping.of(list.contacts, Exceptions.empty(), Decisions {}))
}

const odd_file = "\u{feff}\"Town, county\", Name ,ID,Confirmed,,\r\n"
  + "\"Ayr\",\"LEE, JO\", 1 ,No,=1+1,\r\n\r\n"
  + "\"a \"\"b\"\"\r\nc\", jo lee ,2,YES,,x"

test "duplicates keeps headings and cells exactly, and only the quotes that are needed" {
  expect duplicates_in(odd_file)
    == "group,\"Town, county\", Name ,ID,Confirmed,,\n"
      + "1,Ayr,Jo Lee, 1 ,No,=1+1,\n"
      + "1,\"a \"\"b\"\"\r\nc\", jo lee ,2,YES,,x\n"
}

test "duplicates prints the headings even if there are none" {
  expect duplicates_in("id,name,confirmed" + each("", "\n1,Jo Lee,\n2,,\n3,,"))
    == "group,id,name,confirmed\n"
}
