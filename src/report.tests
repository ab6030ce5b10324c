import ./decisions { Decisions }
import ./grouping
import ./helpers { contacts_named }
import ./house_style { HouseStyle }

fn report_on(typed: [Text]) -> Text {
  contacts = contacts_named(typed)
  write(contacts, comparison.compare(grouping.of(contacts, HouseStyle.built_in(), Decisions {})))
}

test "each part of a merge or a split is set apart" {
  report = report_on([
    "John Smith Jr.", "John Smith Sr.", "JOHN SMITH, JR", "john smith jr.", "Al & Jo", "Eva Lund",
  ])

  expect report == """
    Contacts: 6

    Changed spellings: 1
      id  typed           old cleaner    new cleaner
      3   JOHN SMITH, JR  Jr John Smith  John Smith Jr.

    Groups that would merge: 0

    Groups that would split: 1
      1.    1  John Smith Jr.
            3  John Smith Jr.
            4  John Smith Jr.
      from  2  John Smith Sr.

    Unclear names, left as typed: 1
      5  Al & Jo

    """
}

test "an empty list has nothing to report" {
  expect report_on([])
    .lines()
    .filter(line => not line.is_empty())
    .all(line => line.ends_with(": 0"))
}

expect show("Jo\nLee\u{1b}") == "Jo\u{fffd}Lee\u{fffd}"
expect show(" Jo") == `" Jo"` and show("") == `""`

test "one long cell doesn't pad every row" {
  expect align([["x".repeat(500), "a"], ["y", "b"]]).lines()[1] == "  {"y".pad_end(40)}  b"
}

// Rows with the same letter are duplicates under that cleaner, and a dash matches nobody. These
// were worked out by hand, so that the model below shares no code with the program.
table Member | typed: Str          | old_group: Char | new_group: Char {
  junior     | "John Smith Jr."    | 'a'             | 'a'
  jnr        | "John Smith Jnr"    | 'b'             | 'a'
  senior     | "SMITH, JOHN SR"    | 'a'             | 'b'
  plain      | "john smith"        | 'a'             | 'c'
  late_title | "John Smith (Dr)"   | 'c'             | 'c'
  apart      | "Anna van der Berg" | 'd'             | 'd'
  joined     | "Anna Vanderberg"   | 'e'             | 'd'
  couple     | "Al & Jo"           | 'f'             | 'e'
  blank      | ""                  | '-'             | '-'
}

type Members = List<Member> where it.size <= 12

// A group holds its parts, and a part holds ids.
type Group = List<List<Int>>

fn model_groups(together: [Char], apart: [Char]) -> List<Group> {
  ids = List.filled_by(together.size, at => at + 1).filter(id => together[id - 1] != '-')
  ids
    .group_by(id => together[id - 1])
    .values()
    .map(group => group.group_by(id => apart[id - 1]).values())
    .filter(parts => parts.size > 1)
}

// Reads a section back, and checks its count and its numbering.
fn printed_groups(report: Str, title: Str, link: Str) -> List<Group> {
  (_, some(rest)) = report.cut_text("\n{title}: ") else panic("every report has each section")
  lines = rest.cut_text("\n\n").0.lines()
  var groups = List<Group>()
  for line in lines[1..] {
    cells = line.words().list()
    if cells[0] == "{groups.size + 1}." { groups.push([]) }
    edit parts = groups[groups.size - 1]
    if parts.is_empty() or cells[0] == link { parts.push([]) }
    parts[parts.size - 1].push(cells.filter_map(cell => cell.to_int())[0])
  }

  expect lines[0] == "{groups.size}"
  groups
}

fn expect_model_groups(members: [Member]) {
  report = report_on(members.map(member => "{member.typed}"))
  before = members.map(member => member.old_group)
  after = members.map(member => member.new_group)
  expect printed_groups(report, "Groups that would merge", "with") == model_groups(after, before)
  expect printed_groups(report, "Groups that would split", "from") == model_groups(before, after)
}

test "the report prints the merges and splits that a plain model finds" (members: Members) {
  expect_model_groups(members)
}

test "the report agrees with the model when contacts are in both a merge and a split" {
  expect_model_groups(Member.all + Member.all.reversed())
}
