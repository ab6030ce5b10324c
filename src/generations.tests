import unicode

fn generations_of(text: Str) -> List<Generation> { of(text, HouseStyle.built_in()) }

expect generations_of("John Smith PhD") == []
expect generations_of("Smith Sr., John, 2nd, MD") == [Generation.senior, :numbered(2)]

test "a suffix counts in a name that can't be parsed" {
  expect generations_of(each("Mr and Mrs Lee Jr.", "Al Jr & Jo Lee", "Lee-JNR, Al, Jo", "Jr."))
    == [Generation.junior]
  expect generations_of(each("Mr & Mrs Lee Senior", "The Lees (senior), PhD"))
    == [Generation.senior]
  expect generations_of(each("Mr and Mrs Lee", "Mr & Mrs V Lee", "Tom Senior;")) == []
}

test "a name with two words before its comma has the suffixes that it would if it were listed" {
  expect generations_of("Garcia Lopez Senior, Juan") == [Generation.senior]
  expect generations_of("Garcia Lopez, Juan V") == []
}

test "a word that may be a name only counts where a suffix would stand" {
  expect generations_of(each("Tom Senior", "Alvarez, Junior", "Smith, John V", "John V Smith"))
    == []
  expect generations_of(each("John Smith V", "Smith, John, V", "John I Smith V (Dr)"))
    == [Generation.numbered(5)]
  expect generations_of(each("Tom Senior Sr.", "Senior, Tom Paul Sr.")) == [Generation.senior]
  expect generations_of("Junior Senior III") == [Generation.numbered(3)]
}

// The claims take it on trust that these words are in the vocabulary, and are found.
test "each sure suffix is found, in any case and beside any punctuation" {
  (word, generation) = each(
    ("Jr", Generation.junior),
    ("Jnr", :junior),
    ("Sr", :senior),
    ("Snr", :senior),
    ("II", :numbered(2)),
    ("III", :numbered(3)),
    ("IV", :numbered(4)),
    ("VII", :numbered(7)),
    ("VIII", :numbered(8)),
    ("IX", :numbered(9)),
    ("1st", :numbered(1)),
    ("2nd", :numbered(2)),
    ("3rd", :numbered(3)),
    ("4th", :numbered(4)),
    ("5th", :numbered(5)),
    ("6th", :numbered(6)),
    ("7th", :numbered(7)),
    ("8th", :numbered(8)),
    ("9th", :numbered(9)),
  )

  for cased in ["{word}", unicode.upper(word), unicode.lower(word)] {
    for layout in ["*", "Jo Lee *.", "Lee,*,Jo", "Zoë-*/Al", "(*) Lee", "Lee\u{a0}*\u{200b}"] {
      found = generation_words(layout.replace("*", cased))
      expect found.map(each => (each.generation, each.is_also_name)) == [(some(generation), false)]
    }
  }
}
