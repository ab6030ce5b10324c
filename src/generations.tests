import ./helpers { in_each_case, style_with }

fn generations_of(text: Str) -> List<Generation> { copy of(text, HouseStyle.built_in()).written() }

expect generations_of("John Smith PhD") == []
expect generations_of("Smith Sr., John, 2nd, MD") == [Generation.senior, :numbered(2)]

test "a suffix counts in a name that can't be parsed" {
  expect generations_of(each("Mr and Mrs Lee Jr.", "Al Jr & Jo Lee", "Lee-JNR, Al, Jo", "Jr."))
    == [Generation.junior]
  expect generations_of(each("Mr & Mrs Lee Senior", "The Lees (senior), PhD"))
    == [Generation.senior]
  expect generations_of(each("Mr and Mrs Lee", "Mr & Mrs V Lee", "Tom Senior;")) == []
}

test "a name with two words before its comma has the suffixes that it would if it were listed" {
  expect generations_of("Garcia Lopez Senior, Juan") == [Generation.senior]
  expect generations_of("Garcia Lopez, Juan V") == []
}

test "a word that may be a name only counts where a suffix would stand" {
  expect generations_of(each("Tom Senior", "Alvarez, Junior", "Smith, John V", "John V Smith"))
    == []
  expect generations_of(each("John Smith V", "Smith, John, V", "John I Smith V (Dr)"))
    == [Generation.numbered(5)]
  expect generations_of(each("Tom Senior Sr.", "Senior, Tom Paul Sr.")) == [Generation.senior]
  expect generations_of("Junior Senior III") == [Generation.numbered(3)]
}

// The claims take it on trust that these words are in the vocabulary, and are found.
test "each sure suffix is found, in any case and beside any punctuation" {
  (word, generation) = each(
    ("Jr", Generation.junior),
    ("Jnr", :junior),
    ("Sr", :senior),
    ("Snr", :senior),
    ("II", :numbered(2)),
    ("III", :numbered(3)),
    ("IV", :numbered(4)),
    ("VII", :numbered(7)),
    ("VIII", :numbered(8)),
    ("IX", :numbered(9)),
    ("1st", :numbered(1)),
    ("2nd", :numbered(2)),
    ("3rd", :numbered(3)),
    ("4th", :numbered(4)),
    ("5th", :numbered(5)),
    ("6th", :numbered(6)),
    ("7th", :numbered(7)),
    ("8th", :numbered(8)),
    ("9th", :numbered(9)),
  )

  for cased in in_each_case(word) {
    for layout in ["*", "Jo Lee *.", "Lee,*,Jo", "Zoë-*/Al", "(*) Lee", "Lee\u{a0}*\u{200b}"] {
      found = generation_words(layout.replace("*", cased))
      expect found.map(each => (each.generation, each.is_also_name)) == [(some(generation), false)]
    }
  }
}

test "a name's suffixes are read however they're written, and even if it's unclear" {
  style = HouseStyle.built_in()
  expect of(each("Jo Lee Jr., PhD", "Lee, Jo, Junior", "Mr and Mrs Lee Jnr"), style)
    == Generations { suffixes: [:junior] }
  expect of(each("Jo Lee, PhD", "Tom Senior", "Jo V. Lee", "Jo Lee XIV", ""), style)
    == Generations {}
}

test "a listed Sr. that's read as a title only counts in a name with no suffix" {
  style = style_with(title_lines: "Sr.")
  expect of("Sr. Maria Lopez", style) == Generations { titles: [:senior] }
  expect of("Sr. Juan Gil Jr.", style) == Generations { suffixes: [:junior] }
}

test "a suffix that only an exception brings to light clashes as any other does" {
  style = style_with("Paul Mbe\nHelen Ms")
  found = of(each("Paul MBE, Senior (Dr)", "Price, Helen Ms, Senior, Dr"), style)
  expect found == Generations { by_exception: [:senior] }
  expect found.compared() == of("Jo Lee Sr.", style).compared()
  expect found.clashes_with(of("Jo Lee Jr.", style))

  with_two = of("Paul MBE III, Senior (Dr)", style)
  expect with_two.clashes_with(of(each("Paul MBE III, Junior (Dr)", "Jo Lee III Senior"), style))
}
