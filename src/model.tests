// A slow, plain model of the rules for decisions, which shares no code with the program.
import ./contacts { Contact }
import ./decisions { Decisions }

// The members' names are read with these exceptions.
pub const exception_lines = "KC\nBSc"

// Rows with the same key match, and a dash means none. `bare` is the key that a row would have
// without its listed letters, and an unclear name has none. These were worked out by hand.
table Member | typed: Str             | key: Char | bare: Char | suffix: Char | first: Str | family: Str {
  john       | "John Smith"           | 'a'       | 'a'        | '-'          | "john"     | "smith"
  turned     | "SMITH, JOHN"          | 'a'       | 'a'        | '-'          | "john"     | "smith"
  junior     | "John Smith Jr."       | 'b'       | 'b'        | 'j'          | "john"     | "smith"
  jnr        | "john smith, jnr"      | 'b'       | 'b'        | 'j'          | "john"     | "smith"
  senior     | "John Smith Senior"    | 'c'       | 'c'        | 's'          | "john"     | "smith"
  initial    | "J. Smith"             | 'd'       | 'd'        | '-'          | "j"        | "smith"
  initials   | "JB Smith Jr."         | 'e'       | 'e'        | 'j'          | "j"        | "smith"
  jane       | "Jane Smith"           | 'f'       | 'f'        | '-'          | "jane"     | "smith"
  middle     | "John Brown Smith"     | 'g'       | 'g'        | '-'          | "john"     | "smith"
  hyphen     | "John Brown-Smith"     | 'g'       | 'g'        | '-'          | "john"     | "brown smith"
  titled     | "Mr Smith"             | 'h'       | 'h'        | '-'          | ""         | "smith"
  couple     | "J & M Smith Sr."      | 'i'       | '-'        | 's'          | ""         | ""
  blank      | ""                     | '-'       | '-'        | '-'          | ""         | ""
  counsel    | "John Smith KC"        | 'j'       | 'a'        | '-'          | "john"     | "smith"
  unclear    | "John Smith, KC"       | 'j'       | '-'        | '-'          | ""         | ""
  stranger   | "John Jones KC"        | 'k'       | 'l'        | '-'          | "john"     | "jones"
  graduate   | "J Smith BSc KC Jr."   | 'm'       | 'n'        | 'j'          | "j"        | "smith"
  capitals   | "JOHN BROWN SMITH BSC" | 'o'       | 'g'        | '-'          | "john"     | "smith"
}

type Members = List<Member> where 2 <= it.size <= 8
type Place = Int where 0 <= it < 8
data Row { is_same: Bool, a: Place, b: Place }
type Rows = List<Row> where it.size <= 5

// A contact list and its decisions. A row's places wrap around the end of the list.
pub type Office { members: Members, rows: Rows }

pub fn Office.contacts(self) -> List<Contact> {
  @everyone().map(at => Contact { id: "{at}", name: @members[at].typed })
}

pub fn Office.decisions(self) -> Decisions {
  Decisions { same: @marked(is_same: true), different: @marked(is_same: false) }
}

pub fn Office.everyone(self) -> List<Int> { List.filled_by(@members.size, at => at) }

fn Office.marked(self, is_same: Bool) -> List<(Int, Int)> {
  @rows
    .filter(row => row.is_same == is_same)
    .map(row => (Int(row.a) % @members.size, Int(row.b) % @members.size))
    .filter(pair => pair.0 != pair.1)
}

fn Office.are_matching(self, a: Int, b: Int) -> Bool {
  @members[a].key != '-' and @members[a].key == @members[b].key
}

// Returns everyone who's linked to `start`, directly or through others, in the list's order.
pub fn Office.linked_to(self, start: Int, by_names_too: Bool) -> List<Int> {
  same = @marked(is_same: true)
  var reached: List<Int> = [start]
  for _ in @members {
    reached = @everyone().filter(a => reached.any(b => {
      a == b or same.has((a, b)) or same.has((b, a)) or (by_names_too and @are_matching(a, b))
    }))
  }

  reached
}

pub fn Office.has_clash(self, group: [Int]) -> Bool {
  suffixes = group.map(at => @members[at].suffix)
  (suffixes.has('j') and suffixes.has('s'))
    or @marked(is_same: false).any(pair => group.has(pair.0) and group.has(pair.1))
}

pub fn Office.is_refused(self) -> Bool {
  @everyone().any(at => @has_clash(@linked_to(at, by_names_too: false)))
}

pub fn Office.group_of(self, at: Int) -> List<Int> {
  @linked_to(at, by_names_too: not @has_clash(@linked_to(at, by_names_too: true)))
}

fn Office.are_alike(self, a: Int, b: Int) -> Bool {
  (one, other) = (@members[a].first, @members[b].first)
  if @are_matching(a, b) { return true }
  if @members[a].bare != '-' and @members[a].bare == @members[b].bare { return true }
  if one.is_empty() or other.is_empty() or @members[a].family != @members[b].family { return false }
  one == other or one == other[..1] or one[..1] == other
}

pub fn Office.possible_pairs(self) -> List<(Int, Int)> {
  var found = List<(Int, Int)>(), asked = List<List<Int>>()
  for a in @everyone() {
    for b in a + 1..@members.size {
      if not @are_alike(a, b) or @group_of(a).has(b) { continue }
      together = (@group_of(a) + @group_of(b)).sorted()
      if not @has_clash(together) and not asked.has(together) { found.push((a, b)) }
      asked.push(together)
    }
  }

  found
}
