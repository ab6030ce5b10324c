import unicode
import ./helpers { contacts_named, style_with }
import ./model { Office }

test "the groups and the refusals are those of a plain model" (office: Office) {
  style = style_with(model.exception_lines)
  found = of(office.contacts(), style, office.decisions()) catch clash {
    (a, b) = clash.pair
    expect office.has_clash([a, b]) and office.linked_to(a, by_names_too: false).has(b)
    return
  }

  expect not office.is_refused()
  for at, label in found.labels {
    expect office.everyone().filter(other => found.labels[other] == label) == office.group_of(at)
  }
}

test "same can't link a suffix that only an exception brings to light with another" {
  typed: List<Text> = ["Paul MBE, Senior (Dr)", each("Paul MBE, Junior (Dr)", "Paul Mbe Jr.")]
  contacts = contacts_named(typed, is_confirmed: true)
  expect of(contacts, style_with("Paul Mbe"), Decisions { same: [(0, 1)] }) fails linking.Clash {
    reason: :other_suffixes,
    ..,
  }
}

test "confirming a spelling doesn't let same link its suffix with another" {
  name = each("Smith V, John", "SMITH I, JOHN", "John Smith V", "Smith, John, Senior")
  contacts = [
    Contact { id: "1", name, is_confirmed: each(false, true) },
    Contact { id: "2", name: "John Smith Jr." },
  ]

  expect of(contacts, HouseStyle.built_in(), Decisions { same: [(0, 1)] }) fails linking.Clash {
    reason: :other_suffixes,
    ..,
  }
}

test "listing Sr. or Jr. as a title doesn't let a father and his son into one group" {
  style = style_with(title_lines: each("Sr.", "Jr.", "Sr\nJr"))
  layouts: List<Text> = [
    "Al Fox *", "Al Fox, *", "Al Fox (*)", "Fox, *, Al", "Fox, Al, *.", "* Al Fox", "Fox, * Al",
    "Al Fox, * Dr", "Dr * Al Fox", "* Al Fox BSc", "* and Mrs Fox",
  ]

  is_confirmed = each(false, true)
  for father in layouts {
    for son in layouts {
      typed: List<Text> = [father.replace("*", "Sr"), son.replace("*", "Jr"), "Al Fox"]
      contacts = contacts_named(typed, is_confirmed)
      expect of(contacts, style, Decisions { same: [(0, 1)] }) fails linking.Clash {
        reason: :other_suffixes,
        ..,
      }

      // The name with no suffix may match either of them.
      for decisions in [Decisions {}, Decisions { same: [(0, 2)] }, Decisions { same: [(1, 2)] }] {
        labels = of(contacts, style, decisions).labels
        expect labels[0] != labels[1]
      }
    }
  }
}

const after_comma_words: List<Text> = [
  "John", "Paul", "A.", "V", "Vi", "Junior", "van", "Dr", "(Mrs)", "Jr.", "JR", "III", "MD", "PhD",
  "BSc", "Mbe", "and", ",",
]

type AfterCommaWord = Int where 0 <= it < after_comma_words.size
type AfterComma = List<AfterCommaWord> where 1 <= it.size <= 4

test "the family name Senior before a comma never counts as a suffix" (drawn: AfterComma) {
  rest = drawn.map(at => after_comma_words[at]).join(" ")
  if rest.replace(",", "").is_blank() { return }
  var contacts = List<Contact>()
  for before in [
    "Senior", "Dr Senior", "Rev Dr Senior", "Mr & Mrs Senior", "Mr and Mrs Senior", "de Senior",
    "de la Senior", "St. Senior", "Senior Jr", "Senior V",
  ] {
    for name in ["{before}, {rest}", unicode.upper("{before}, {rest}")] {
      for is_confirmed in [false, true] { contacts.push(Contact { id: name, name, is_confirmed }) }
    }
  }

  var misread = List<Text>()
  for at, found in of(contacts, HouseStyle.built_in(), Decisions {}).generations {
    if (found.suffixes + found.titles + found.by_exception).has(:senior) {
      misread.push(contacts[at].name)
    }
  }

  expect misread == []
}

test "a suffix beside the family name Senior counts" {
  typed: List<Text> = [each("Senior V, John Paul", "Senior, John Paul III"), "Senior, John Paul Jr"]
  contacts = contacts_named(typed)
  expect of(contacts, HouseStyle.built_in(), Decisions { same: [(0, 1)] }) fails linking.Clash {
    reason: :other_suffixes,
    ..,
  }
}
