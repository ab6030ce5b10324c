import ./helpers { label_names, style_with }

fn are_duplicates(a: Text, b: Text) -> Bool { label_names([a, b]) == [0, 0] }

test "case, accents, punctuation, titles and degrees don't keep names apart" {
  expect are_duplicates("José Strauß", "JOSE STRAUSS")
  expect are_duplicates("Mary Smith-Jones", "Mary Smith Jones")
  expect are_duplicates("Seán O’Brien", "Sean OBrien")
  expect are_duplicates("J.R.R. Tolkien", "J R R Tol\u{ad}kien")
  expect are_duplicates("Dr. Jo Lee, PhD", "lee, jo")
  expect are_duplicates("Anna van der Berg", "Anna Vanderberg")
  expect are_duplicates("Ian Mc Donald", "Ian McDonald")
  expect are_duplicates("Mr & Mrs Lee", "MR & MRS LEE")
}

test "different names are kept apart" {
  expect not are_duplicates("Julia Nash", "Julian Ash")
  expect not are_duplicates("Al F. Smith", "Alf Smith")
  expect not are_duplicates("Mac K. Smith", "Mack Smith")
  expect not are_duplicates("Mary Smith-Jones", "Mary Brown-Jones")
  expect not are_duplicates("John A. Smith", each("John B. Smith", "John Smith"))
  expect not are_duplicates("山田 太郎", "山田 花子")
  expect not are_duplicates(each("", "???"), each("", "???"))
}

test "a suffix matches other ways of writing it" {
  expect are_duplicates("John Smith Jr.", each("John Smith Junior", "Smith, John, jnr"))
  expect are_duplicates("John Smith III", "John Smith 3rd")
}

test "a suffix that isn't in the vocabulary still keeps names apart" {
  expect label_names(["Jo Lee XIV", "Jo Lee XV", "Jo Lee Ⅱ", "Jo Lee Ⅲ", "Jo Lee Filho", "Jo Lee"])
    == [0, 1, 2, 3, 4, 5]
}

test "a father and a son stay apart even if Python makes all names the same" {
  OldCleaner.fold_accents.answer_next(["x", "x", "x"])
  expect label_names(["Jo Lee Jr.", "Jo Lee Sr.", "Al Fox Jr."]) == [0, 1, 0]
}

test "a name with unknown letters is matched by all its words, unless they're listed" {
  expect are_duplicates("Helen Price BSc", each("Helen Price, BSc", "Helen Price Bsc"))
  expect are_duplicates("Mary Ann SMITH", "Mary Ann Smith")
  expect not are_duplicates("Helen Price BSc", each("Helen Price", "Mrs. Helen Price BSc"))
  expect label_names(["Helen Price BSc", "Mrs. Helen Price BSc"], style_with("BSc")) == [0, 0]
}

test "a couple isn't one person with two initials" {
  expect not are_duplicates("J & M Lee", "J.M. Lee")
}

const given_names: List<Text> = ["J", "M.", "AJ", "Mary", "Jo Ann", "Al", "Van", "José", "明"]

type Given = Int where 0 <= it < given_names.size

test "two people who share an entry are never the duplicate of one person" (a: Given, b: Given) {
  (first, second) = (given_names[a], given_names[b])
  for joint in [" & ", "&", " and ", " + ", "/", "; "] {
    couple = "{first}{joint}{second} Lee"
    expect are_duplicates(couple, unicode.upper(couple))
    for gap in [" ", "-", ".", ""] {
      expect not are_duplicates(couple, "{first}{gap}{second} Lee")
    }
  }
}

test "a word that may be a particle doesn't part a name from its duplicate" {
  expect are_duplicates("Nguyễn Văn Minh", "Nguyen Van Minh")
  expect are_duplicates("Mr. Des O'Connor", "Des O'Connor")
  expect are_duplicates("Mr. al-Farsi", "Mr. Al Farsi")
  expect are_duplicates("Anna Maria van DIJK", "Anna Maria van Dijk")
}

// Each word is written with and without accents. Many look like particles in one form or both.
const accented_words: List<(Text, Text)> = [
  ("Văn", "Van"),
  ("Lê", "Le"),
  ("Đỗ", "Do"),
  ("dé", "de"),
  ("Dès", "Des"),
  ("Ál", "Al"),
  ("Mác", "Mac"),
  ("née", "nee"),
  ("Nguyễn", "Nguyen"),
  ("José", "Jose"),
  ("É", "E"),
]

type Accented = Int where 0 <= it < accented_words.size
type AccentedName = List<Accented> where 1 <= it.size <= 4

test "a name is its own duplicate whatever its title, accents, case and hyphens" (
  drawn: AccentedName,
  titles: (Bool, Bool),
  has_hyphens: Bool,
  is_in_capitals: Bool,
) {
  name = drawn.map(at => accented_words[at].0).join(" ")
  plain = drawn.map(at => accented_words[at].1).join(if has_hyphens { "-" } else { " " })
  other = if titles.1 { "Dr. {plain}" } else { plain }
  expect are_duplicates(
    if titles.0 { "Mrs. {name}" } else { name },
    if is_in_capitals { unicode.upper(other) } else { other },
  )
}

test "initials match with or without their periods" {
  expect are_duplicates("J.R.R. Tolkien", "JRR Tolkien")
}

const initial_letters: List<Text> = ["A", "D", "E", "É", "E\u{301}", "L", "Þ", "П"]

type Initial = Int where 0 <= it < initial_letters.size
type Initials = List<Initial> where 1 <= it.size <= 4

test "the same initials match however they're set out, and one more keeps a name apart" (
  drawn: Initials,
) {
  initials = drawn.map(at => initial_letters[at])
  for layout in [
    "* Smith", "Dr. * van Dijk Jr.", "John * Smith", "* Smith FRCS", "Mr & Mrs * Lee",
  ] {
    plain = layout.replace("*", initials.join(""))
    for gap in [".", ". ", " ", ".-"] {
      expect are_duplicates(plain, layout.replace("*", initials.join(gap) + "."))
      expect not are_duplicates(plain, layout.replace("*", initials.join(gap) + "{gap}K."))
    }
  }
}

test "O'Brien matches when another key is used for the apostrophe" {
  expect are_duplicates("Sean O'Brien", each("Sean O‘Brien", "Sean O`Brien", "Sean O´Brien"))
}

test "the family name Mbe counts in matching, and the honor doesn't" {
  spellings: List<Text> = ["Paul", "Paul, MBE", "Paul Mbe", "Mr. Paul Mbe, MBE", "PAUL MBE"]
  expect label_names(spellings) == [0, 0, 2, 2, 0]
  expect label_names(spellings, style_with("Paul Mbe")) == [0, 0, 2, 2, 2]
}

test "a suffix that's only read because of an exception keeps names apart too" {
  style = style_with("Paul Mbe\nHelen Ms")
  name = each("Paul MBE, * (Dr)", "Price, Helen Ms, *, Dr")
  expect label_names([name.replace("*", "Junior"), name.replace("*", "Senior")], style) == [0, 1]
}

const listable_words: List<Text> = ["Paul", "Lee", "van", "MBE", "Mbe", "Ms", "Miss", "BSc", "Lord"]

type Listable = Int where 0 <= it < listable_words.size
type ListedName = List<Listable> where 1 <= it.size <= 3

test "names that differ in their generation are never one group, whatever is listed" (
  drawn: ListedName,
) {
  name = drawn.map(at => listable_words[at]).join(" ")
  style = style_with(name.replace("MBE", "Mbe"))
  for start in ["", "Jo ", "Fox, "] {
    for ending in [" *", ", *", " * (Dr)", ", * (Dr)", ", *, Dr", " *, PhD", " *, Jo"] {
      spellings = ["I", "V", "Junior", "Senior", "Jr", "III"].map(
        suffix => start + name + ending.replace("*", suffix)
      )
      labels = label_names(spellings, style)

      // Only Jr and Junior are one generation.
      expect labels[..4] == [0, 1, 2, 3] and labels[4] is 2 | 4 and labels[5] == 5
    }
  }
}
