// Shows a name as "titles|given|family|suffixes".
fn parts(text: Str) -> Text {
  name = parse(text, HouseStyle.built_in()) else return "unclear"
  [name.titles, name.given, name.family, name.suffixes.map(suffix => suffix.spelling)]
    .map(part => part.join(" "))
    .join("|")
}

test "names in their usual order" {
  expect parts("Cher") == "||Cher|"
  expect parts("prof dr Mary Ann Smith-Jones") == "Prof. Dr.|Mary Ann|Smith-Jones|"
  expect parts("Anna van der Berg") == "|Anna|van der Berg|"
  expect parts("Ian Mc Donald") == "|Ian|Mc Donald|"
  expect parts("Van Morrison") == "|Van|Morrison|"
  expect parts("Mr van Dijk") == "Mr.||van Dijk|"
  expect parts("José Ortega y Gasset") == "|José|Ortega y Gasset|"
  expect parts("John Smith, jr, phd") == "|John|Smith|Jr. PhD"
  expect parts("John Smith iii Esq") == "|John|Smith|III Esq."
}

test "names with the family name first" {
  expect parts("Smith, Dr. John") == "Dr.|John|Smith|"
  expect parts(each("Berg, Anna van der", "van der Berg, Anna")) == "|Anna|van der Berg|"
  expect parts(each("Smith Jr., John", "Smith, Jr., John", "Smith, John, Jr.", "Smith, John Jr"))
    == "|John|Smith|Jr."
}

test "a last word that follows two others can be a title" {
  expect parts(each("Jo Lee dr", "Lee, Jo Dr.", "Jo Lee (Dr.)", "Jo Lee (Dr).")) == "Dr.|Jo|Lee|"
  expect parts("Rev Jo Lee III (Dr)") == "Rev. Dr.|Jo|Lee|III"
  expect parts("Mary Miss") == "|Mary|Miss|"
  expect parts("Lee (Mrs)") == "|Lee|(Mrs)|"
  expect parts("Jo Lee Lady") == "|Jo Lee|Lady|"
  expect parts("Jo Lee [Dr]") == "|Jo Lee|[Dr]|"
  expect parts("Jo Lee (née Miss)") == "|Jo Lee|(née Miss)|"
}

test "a title that's typed last is unclear if it may be letters" {
  expect parts(each("Helen Price MS", "Price, Helen MRS", "Helen Price (DR)")) == "unclear"
  expect parts("Helen Price BSc (Mrs)") == "unclear"
}

test "a word that may be a title or a suffix can also be a name" {
  expect parts("Lord, Jack") == "|Jack|Lord|"
  expect parts("Tom Senior") == "|Tom|Senior|"
  expect parts("Tom Hill Senior") == "|Tom|Hill|Senior"
  expect parts("Alvarez, Junior") == "|Junior|Alvarez|"
  expect parts("Smith, J.R.") == "|J.R.|Smith|"
  expect parts("Smith, M.D.") == "|M.D.|Smith|"
  expect parts("Smith, John V") == "|John V|Smith|"
  expect parts("Smith, John, V") == "|John|Smith|V"
  expect parts("Peter Paul Mba") == "|Peter Paul|Mba|"
  expect parts("Nguyen Thi Vi") == "|Nguyen|Thi|Vi"
}

test "what isn't plainly one person's name is unclear" {
  expect parts(each("", " , ", "???", "Jr.", "Dr. Jr.", "Smith, John, Mary")) == "unclear"
  expect parts(each("Mr and Mrs Lee", "Al & Jo Lee", "The Lees", "jo@example.org")) == "unclear"
  expect parts(each("John Jr. Smith", "John Smith - III", "Sr. Maria Lopez")) == "unclear"
  expect parts(each("John Smith, FRCS", "John Smith, J.D.", "Dr. Smith, MD")) == "unclear"
  expect parts("Jo\u{1b}[2J Lee") == "unclear"
}

fn generations_of(text: Str) -> List<Generation> { generations(text, HouseStyle.built_in()) }

expect generations_of("John Smith PhD") == []
expect generations_of("Smith Sr., John, 2nd, MD") == [Generation.senior, :numbered(2)]

test "a suffix counts in a name that can't be parsed" {
  expect generations_of(each("Mr and Mrs Lee Jr.", "Al Jr & Jo Lee", "Lee-JNR, Al, Jo", "Jr."))
    == [Generation.junior]
  expect generations_of(each("Mr & Mrs Lee Senior", "The Lees (senior), PhD"))
    == [Generation.senior]
  expect generations_of(each("Mr and Mrs Lee", "Mr & Mrs V Lee", "Tom Senior;")) == []
}

test "a name with two words before its comma has the suffixes that it would if it were listed" {
  expect generations_of("Garcia Lopez Senior, Juan") == [Generation.senior]
  expect generations_of("Garcia Lopez, Juan V") == []
}

test "a word that may be a name only counts where a suffix would stand" {
  expect generations_of(each("Tom Senior", "Alvarez, Junior", "Smith, John V", "John V Smith"))
    == []
  expect generations_of(each("John Smith V", "Smith, John, V", "John I Smith V (Dr)"))
    == [Generation.numbered(5)]
  expect generations_of(each("Tom Senior Sr.", "Senior, Tom Paul Sr.")) == [Generation.senior]
  expect generations_of("Junior Senior III") == [Generation.numbered(3)]
}

// The claims take it on trust that these words are in the vocabulary, and are found.
test "each sure suffix is found, in any case and beside any punctuation" {
  (word, generation) = each(
    ("Jr", Generation.junior),
    ("Jnr", :junior),
    ("Sr", :senior),
    ("Snr", :senior),
    ("II", :numbered(2)),
    ("III", :numbered(3)),
    ("IV", :numbered(4)),
    ("VII", :numbered(7)),
    ("VIII", :numbered(8)),
    ("IX", :numbered(9)),
    ("1st", :numbered(1)),
    ("2nd", :numbered(2)),
    ("3rd", :numbered(3)),
    ("4th", :numbered(4)),
    ("5th", :numbered(5)),
    ("6th", :numbered(6)),
    ("7th", :numbered(7)),
    ("8th", :numbered(8)),
    ("9th", :numbered(9)),
  )

  for cased in ["{word}", unicode.upper(word), unicode.lower(word)] {
    for layout in ["*", "Jo Lee *.", "Lee,*,Jo", "Zoë-*/Al", "(*) Lee", "Lee\u{a0}*\u{200b}"] {
      found = generation_words(layout.replace("*", cased))
      expect found.map(each => (each.generation, each.is_also_name)) == [(some(generation), false)]
    }
  }
}

test "any text can be read, and a name always has a family name" (text: Text) {
  if parse(text, HouseStyle.built_in()) is some(name) { expect not name.family.is_empty() }
}
