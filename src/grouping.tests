import ./model { Office }
import ./titles { Titles }

test "the groups and the refusals are those of a plain model" (office: Office) {
  found = of(office.contacts(), Exceptions.empty(), office.decisions()) catch clash {
    (a, b) = clash.pair
    expect office.has_clash([a, b]) and office.linked_to(a, by_names_too: false).has(b)
    return
  }

  expect not office.is_refused()
  for at, label in found.labels {
    expect office.everyone().filter(other => found.labels[other] == label) == office.group_of(at)
  }
}

test "same can't link a suffix that only an exception brings to light with another" {
  typed: List<Text> = ["Paul MBE, Senior (Dr)", each("Paul MBE, Junior (Dr)", "Paul Mbe Jr.")]
  contacts = typed.map(name => Contact { id: name, name, is_confirmed: true })
  expect of(contacts, Exceptions.parse("Paul Mbe"), Decisions {
    same: [(0, 1)],
  }) fails linking.Clash { reason: :other_suffixes, .. }
}

test "confirming a spelling doesn't let same link its suffix with another" {
  name = each("Smith V, John", "SMITH I, JOHN", "John Smith V", "Smith, John, Senior")
  contacts = [
    Contact { id: "1", name, is_confirmed: each(false, true) },
    Contact { id: "2", name: "John Smith Jr." },
  ]

  expect of(contacts, Exceptions.empty(), Decisions { same: [(0, 1)] }) fails linking.Clash {
    reason: :other_suffixes,
    ..,
  }
}

test "listing Sr. or Jr. as a title doesn't let a father and his son into one group" {
  listed = Exceptions.empty(Titles.parse(each("Sr.", "Jr.", "Sr\nJr")))
  layouts: List<Text> = [
    "Al Fox *", "Al Fox, *", "Al Fox (*)", "Fox, *, Al", "Fox, Al, *.", "* Al Fox", "Fox, * Al",
    "Al Fox, * Dr", "Dr * Al Fox", "* Al Fox BSc", "* and Mrs Fox",
  ]

  is_confirmed = each(false, true)
  for father in layouts {
    for son in layouts {
      typed: List<Text> = [father.replace("*", "Sr"), son.replace("*", "Jr"), "Al Fox"]
      contacts = typed.map(name => Contact { id: name, name, is_confirmed })
      expect of(contacts, listed, Decisions { same: [(0, 1)] }) fails linking.Clash {
        reason: :other_suffixes,
        ..,
      }

      // The name with no suffix may match either of them.
      for decisions in [Decisions {}, Decisions { same: [(0, 2)] }, Decisions { same: [(1, 2)] }] {
        labels = of(contacts, listed, decisions).labels
        expect labels[0] != labels[1]
      }
    }
  }
}
