import unicode
import ./contacts { Contact }
import ./decisions { Decisions }
import ./helpers { contacts_named, style_with }
import ./model { Office }

fn pairs_among(contacts: [Contact], decisions: Decisions) -> List<Pair> {
  pairs(grouping.of(contacts, style_with(model.exception_lines), decisions))
}

test "two groups are shown by their first alike pair, which needn't be their first members" {
  contacts =
    contacts_named(["Helen Hart", "Nell Price", "H. Price", "Helen Price", "Helen A. Price"])
  expect pairs_among(contacts, Decisions { same: [(0, 4), (0, 3), (1, 2)] }) == [(2, 3)]
}

test "a suffix or a different mark counts for all of a group" {
  contacts = contacts_named(["Jo Lee", "J. Lee", "Ann Fox Jr.", "Ann Fox Sr.", "Al Day"])
  expect pairs_among(contacts, Decisions { same: [(0, 2), (1, 4)] }) == [(0, 1)]
  expect pairs_among(contacts, Decisions { same: [(0, 2), (1, 3)] }) == []
  expect pairs_among(contacts, Decisions { same: [(0, 2), (1, 4)], different: [(4, 2)] }) == []
}

test "a suffix in front of listed letters keeps a father from being paired with his son" {
  contacts =
    contacts_named(["Jo Lee Senior KC", "Jo Lee Jr.", "Jo Lee Junior BSc", "J. Lee Sr.", "Al Day"])
  expect pairs_among(contacts, Decisions {}) == [(0, 3), (1, 2)]
  expect pairs_among(contacts, Decisions { same: [(2, 4), (3, 4)] }) == []
}

test "the pairs are those of a plain model" (office: Office) {
  if office.is_refused() { return }
  expect pairs_among(office.contacts(), office.decisions()) == office.possible_pairs()
}

test "either answer to a question is accepted, and it isn't asked again" (office: Office) {
  if office.is_refused() { return }
  contacts = office.contacts()
  before = office.decisions()
  for pair in pairs_among(contacts, before) {
    expect not pairs_among(contacts, Decisions { ..before, same: before.same + [pair] }).has(pair)
    parted = Decisions { ..before, different: before.different + [pair] }
    expect not pairs_among(contacts, parted).has(pair)
  }
}

// Many of these are read differently once they're moved, or given other capitals.
const name_words: List<Text> = [
  "John", "J.", "AJ", "Smith", "SMITH", "van", "De", "V", "Vi", "Senior", "Jr", "MD", "MBE", "KC",
  "Dr", "MS", "(Mrs)",
]

type NameWord = Int where 0 <= it < name_words.size
type NameWords = List<NameWord> where 1 <= it.size <= 3

test "confirming spellings changes neither the groups nor the questions" (
  front: NameWords,
  back: NameWords,
) {
  style = style_with("AJ\nKC\nJohn Mbe\nJohn Smith")
  (a, b) = (front.map(at => name_words[at]).join(" "), back.map(at => name_words[at]).join(" "))
  forms: List<Text> = ["{a}, {b}", "{b} {a}", "{a} {b}", "{a} V, {b}", "{b} {a} V", "J. Smith"]
  typed = forms + forms.map(form => unicode.upper(form))
  plain = grouping.of(contacts_named(typed + typed), style, Decisions {})

  confirmed = contacts_named(typed, is_confirmed: true)
  for contacts in [contacts_named(typed) + confirmed, confirmed + confirmed] {
    grouped = grouping.of(contacts, style, Decisions {})
    expect grouped.labels == plain.labels and grouped.generations == plain.generations
    expect pairs(grouped) == pairs(plain)
  }
}
