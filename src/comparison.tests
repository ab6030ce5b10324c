import ./contacts { Contact }
import ./decisions { Decisions }
import ./helpers { contacts_named, in_each_case, short_titles, style_with }
import ./house_style { HouseStyle }

fn compare_contacts(contacts: [Contact], style: HouseStyle) -> Comparison {
  compare(grouping.of(contacts, style, Decisions {}))
}

fn compare_names(typed: [Text]) -> Comparison {
  compare_contacts(contacts_named(typed), HouseStyle.built_in())
}

test "merges and splits are found, and a group that stays the same is neither" {
  found = compare_names([
    "John Smith Jr.", "Jo Lee", "Anna van der Berg", "John Smith Sr.", "LEE, JO", "Anna Vanderberg",
  ])

  expect found.merges == [[2, 5]] and found.splits == [[0, 3]]
}

test "blank names aren't duplicates under either cleaner" {
  found = compare_names(["", " "])
  expect found.old_labels == [0, 1] and found.new_labels == [0, 1]
  expect compare_names([]).merges.is_empty()
}

test "a confirmed spelling is kept, and is still found to be a duplicate" {
  found = compare_contacts(
    [
      Contact { id: "1", name: "bell hooks", is_confirmed: true },
      Contact { id: "2", name: "HOOKS, BELL" },
    ],
    HouseStyle.built_in(),
  )

  expect found.outcomes.map(outcome => outcome.spelling) == ["bell hooks", "Bell Hooks"]
  expect found.new_labels == [0, 0]
}

test "couples of different generations stay apart even if Python makes all names the same" {
  OldCleaner.fold_accents.answer_next(["x", "x", "x", "x"])
  found = compare_names([
    "Mr and Mrs Lee Jr.",
    "Mr and Mrs Lee Sr.",
    "Mr & Mrs Lee Senior",
    "Mr and Mrs Lee",
  ])

  expect found.new_labels == [0, 1, 1, 3]
}

// The claims trust the parser with a suffix that may be a name, and leave out unknown ones. This
// doesn't: it knows which man each name is for.
test "however their names are written, men of different generations are never in one group" {
  generations: List<List<Text>> = [
    ["Jr.", "jnr", "Junior"],
    ["Sr", "Senior"],
    ["I"],
    ["II", "2nd"],
    ["III", "Iii", "3rd"],
    ["IV"],
    ["V"],
    ["VI", "Vi"],
    ["XI"],
    ["XII"],
  ]

  layouts: List<Text> = [
    "John Smith *",
    "John Smith, *",
    "John Smith (*)",
    "John Smith-*",
    "John Smith the *",
    "Smith *, John",
    "Smith, *, John",
    "Smith, John *",
    "Smith, John, *",
    "John * Smith",
    "* John Smith",
    "Dr. John Smith *, PhD",
    "John Smith MD *",
    "John Smith *, FRCS",
    "Mr Smith *",
    "John Smith * (Dr)",
    "Smith, John * Mr",
    "John Smith * MS",
    "John Smith BSc *",
    "Mr and Mrs Smith *",
    "Smith *, John & Mary",
  ]

  var contacts = List<Contact>(), men = List<Int>()
  for man, suffixes in generations {
    for name in suffixes.flat_map(suffix => layouts.map(layout => layout.replace("*", suffix))) {
      for typed in in_each_case(name) {
        for is_confirmed in [false, true] {
          contacts.push(Contact { id: "{contacts.size}", name: typed, is_confirmed })
          men.push(man)
        }
      }
    }
  }

  titles = each("", "Sr.", "Sr\nJr\nJnr\nII\nIII\nIV\nMD")
  labels = compare_contacts(contacts, style_with("Smith Sr.\nIi", titles)).new_labels
  for at, first in labels { expect men[at] == men[first] }
}

const other_titles: List<Text> = [
  "Doctor", "Professor", "Reverend", "Fr", "Father", "Sister", "Rabbi", "Sir", "Dame", "Lord",
  "Lady", "Capt", "Col", "Sgt",
]

// These are the ways to type a title last, apart from capitals.
const last_titles: List<Text> = short_titles.flat_map(title => endings("{title}", "{title}."))
  + (short_titles + other_titles).flat_map(title => endings("({title})", "({title}.)"))

fn endings(plain: Text, with_period: Text) -> List<Text> { [plain, with_period] }

type LastTitle = Int where 0 <= it < last_titles.size
type Case = as_written | capitals | small  // These are in the order of `in_each_case`.

test "a title that's typed last gives the same spelling and duplicates as at the front" (
  at: LastTitle,
  case: Case,
) {
  title = last_titles[at]
  for name in [
    "Helen Price", "Price, Helen", "JOHN PAUL SMITH", "van Dijk", "Berg, Anna van der", "AJ Smith",
    "Smith, John Jr.", "Smith Sr., John", "John Smith, III", "Smith, John V", "John Smith V",
    "Tom Senior", "Jo Lee MD", "Jo Lee, PhD", "Lord, Jack", "Mary Ann Lord", "J.Smith",
  ] {
    typed = ["{title} {name}", "{name} {title}", "{name}, {title}", name]
    found = compare_names(typed.map(each => in_each_case(each)[Int(case)]))
    expect found.outcomes[0].basis is :tidied
    expect found.outcomes[1] == found.outcomes[0] and found.outcomes[2] == found.outcomes[0]
    expect found.new_labels == [0, 0, 0, 0]
  }
}
