// Reads the office's decisions about who is the same person, a CSV file.
import csv
import unicode
import ./bad_lines { BadLine }
import ./contacts { Contact }
import ./groups { Pair }

pub data Decisions { same: List<Pair> = [], different: List<Pair> = [] }

type Decision = same | different

pub fn Decisions.parse(text: Str, contacts: [Contact]) -> Decisions {
  read_decisions(text, contacts) catch csv.ParseError(e) {
    fail BadLine { line: e.line, problem: "{e.kind.message()}" }
  }
}

fn read_decisions(text: Str, contacts: [Contact]) -> Decisions {
  var reader = csv.reader(text, ',')
  headings = read_headings(edit reader)
  decision_column = column(headings, "decision", reader.line)
  first_column = column(headings, "id_1", reader.line)
  second_column = column(headings, "id_2", reader.line)

  var positions = Map<Text, Int>(), decisions = Decisions {}
  for at, contact in contacts { positions[contact.id] = at }

  while reader.next() {
    line = reader.line
    if reader.row.size != headings.size { fail csv.ParseError { line, kind: :wrong_cell_count } }
    word = reader.row[decision_column].trim().lower_ascii()
    if word.is_empty() { continue }

    decision = Decision.from_name(word)
      else fail BadLine { line, problem: "the decision has to be same, different or blank" }
    a = position(positions, reader.row[first_column], line)
    b = position(positions, reader.row[second_column], line)
    if a == b {
      fail BadLine { line, problem: "the id {contacts[a].id} is paired with itself" }
    }

    match decision {
      :same => decisions.same.push((a, b))
      :different => decisions.different.push((a, b))
    }
  }

  decisions
}

// A contact list may have several columns with no heading, and `possible` prints _1 and _2 for each
// of them. csv.named_reader would refuse those as repeats.
fn read_headings(edit reader: csv.Reader) -> List<Text> {
  if not reader.next() { return [] }
  headings = reader.row.map(heading => heading.trim().lower_ascii())
  named = headings.filter(heading => heading is not "" | "_1" | "_2")
  if Set.of(named).size < named.size {
    fail csv.ParseError { line: reader.line, kind: :duplicate_column }
  }

  headings
}

fn column(headings: [Text], name: Str, line: Int) -> Size {
  headings.find_where(heading => heading == name)
    else fail BadLine { line, problem: "there's no column named {name}" }
}

fn position(positions: Map<Text, Int>, cell: Str, line: Int) -> Int {
  id = unicode.trim(cell)
  if id.is_empty() { fail BadLine { line, problem: "an id is blank" } }
  positions.get(id) else fail BadLine { line, problem: "no contact has the id {id}" }
}
