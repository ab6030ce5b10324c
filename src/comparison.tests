import unicode

fn compare_names(typed: [Text]) -> Comparison {
  compare(typed.map(name => Contact { id: name, name }), Exceptions.empty())
}

test "merges and splits are found, and a group that stays the same is neither" {
  found = compare_names([
    "John Smith Jr.", "Jo Lee", "Anna van der Berg", "John Smith Sr.", "LEE, JO", "Anna Vanderberg",
  ])

  expect found.merges == [[2, 5]] and found.splits == [[0, 3]]
}

test "blank names aren't duplicates under either cleaner" {
  found = compare_names(["", " "])
  expect found.old_labels == [0, 1] and found.new_labels == [0, 1]
  expect compare_names([]).merges.is_empty()
}

test "a confirmed spelling is kept, and is still found to be a duplicate" {
  found = compare(
    [
      Contact { id: "1", name: "bell hooks", is_confirmed: true },
      Contact { id: "2", name: "HOOKS, BELL" },
    ],
    Exceptions.empty(),
  )

  expect found.outcomes.map(outcome => outcome.spelling) == ["bell hooks", "Bell Hooks"]
  expect found.new_labels == [0, 0]
}

// The claims trust the parser to find suffixes. This doesn't: it knows which man each name is for.
test "however their names are written, men of different generations are never in one group" {
  generations: List<List<Text>> = [
    ["Jr.", "jnr", "Junior"],
    ["Sr", "Senior"],
    ["I"],
    ["II", "2nd"],
    ["III", "Iii", "3rd"],
    ["IV"],
    ["V"],
    ["VI", "Vi"],
    ["XI"],
    ["XII"],
  ]

  layouts: List<Text> = [
    "John Smith *",
    "John Smith, *",
    "John Smith (*)",
    "John Smith-*",
    "John Smith the *",
    "Smith *, John",
    "Smith, *, John",
    "Smith, John *",
    "Smith, John, *",
    "John * Smith",
    "* John Smith",
    "Dr. John Smith *, PhD",
    "John Smith MD *",
    "John Smith *, FRCS",
    "Mr Smith *",
  ]

  var contacts = List<Contact>(), men = List<Int>()
  for man, suffixes in generations {
    for name in suffixes.flat_map(suffix => layouts.map(layout => layout.replace("*", suffix))) {
      for typed in [name, unicode.upper(name), unicode.lower(name)] {
        for is_confirmed in [false, true] {
          contacts.push(Contact { id: "{contacts.size}", name: typed, is_confirmed })
          men.push(man)
        }
      }
    }
  }

  labels = compare(contacts, Exceptions.parse("Smith Sr.\nIi")).new_labels
  for at, first in labels { expect men[at] == men[first] }
}
