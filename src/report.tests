import ./exceptions { Exceptions }

fn report_on(typed: [Text]) -> Text {
  contacts = List.filled_by(typed.size, at => Contact { id: "{at + 1}", name: typed[at] })
  write(contacts, comparison.compare(contacts, Exceptions.empty()))
}

test "each part of a merge or a split is set apart" {
  report = report_on([
    "John Smith Jr.", "John Smith Sr.", "JOHN SMITH, JR", "john smith jr.", "Al & Jo", "Eva Lund",
  ])

  expect report == """
    Contacts: 6

    Changed spellings: 1
      id  typed           old cleaner    new cleaner
      3   JOHN SMITH, JR  Jr John Smith  John Smith Jr.

    Groups that would merge: 0

    Groups that would split: 1
      1.    1  John Smith Jr.
            3  John Smith Jr.
            4  John Smith Jr.
      from  2  John Smith Sr.

    Unclear names, left as typed: 1
      5  Al & Jo

    """
}

test "an empty list has nothing to report" {
  expect report_on([])
    .lines()
    .filter(line => not line.is_empty())
    .all(line => line.ends_with(": 0"))
}

expect show("Jo\nLee\u{1b}") == "Jo\u{fffd}Lee\u{fffd}"
expect show(" Jo") == `" Jo"` and show("") == `""`

test "one long cell doesn't pad every row" {
  expect align([["x".repeat(500), "a"], ["y", "b"]]).lines()[1] == "  {"y".pad_end(40)}  b"
}
