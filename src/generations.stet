// Reads a name's generational suffixes, such as Jr., which keep a father apart from his son.
import ./house_style { HouseStyle }
import ./parser
import ./vocabulary { Generation, Suffix }
import ./words

// True if a word of the text may mean this generation, as Senior may.
pub spec fn may_say(text: Str, generation: Generation) -> Bool {
  any word in generation_words(text) { word.generation == generation }
}

// True if a word of the text can mean nothing else, as with Sr. or III.
pub spec fn surely_says(text: Str, generation: Generation) -> Bool {
  any word in generation_words(text) { word.generation == generation and not word.is_also_name }
}

// Returns the generations that keep a name apart from others. A listed Sr. that's read as a title
// is one if there's no other, since the old cleaner writes "Walter Pruitt, Sr" as "Sr Walter
// Pruitt".
pub fn of(text: Str, style: HouseStyle) -> List<Generation> {
  claim every generation: Generation {
    if surely_says(text, generation) {
      result.has(generation) or (style.titles.may_mean(generation) and not result.is_empty())
    }
  }

  claim every generation in result { may_say(text, generation) }

  own = own_generations(text, style)
  if own.is_empty() { sure_generations(generation_words(text)) } else { own }
}

// Returns the generational suffixes of a name, in the order they're written. Few have more than
// one. They still count if the name is unclear, as "Mr and Mrs Lee Jr." is.
pub fn own_generations(text: Str, style: HouseStyle) -> List<Generation> {
  // The parser only decides about words that may be names or listed titles. It can't hide any other
  // Jr., or make one up.
  claim every generation: Generation {
    if surely_says(text, generation) and not style.titles.may_mean(generation) {
      result.has(generation)
    }
  }

  claim every generation in result { may_say(text, generation) }

  found = generation_words(text)
  if found.is_empty() { return [] }

  parsed = parser.parse_suffixes(text, style)
  is_parsed = parsed is not none
  written = Set.of(found.filter_map(word => word.generation))
  in_place = (parsed else parser.suffixes_at_end(text, style.titles))
    .filter_map(suffix => suffix.generation)
    .filter(each => written.has(each))
  placed = Set.of(in_place)
  sure = sure_generations(found)
  prove every generation in in_place { may_say(text, generation) }

  // In a name that can be parsed, such a word is only out of place if it's a listed title.
  elsewhere =
    sure.filter(each => not placed.has(each) and not (is_parsed and style.titles.may_mean(each)))
  prove every generation in sure {
    elsewhere.has(generation) or in_place.has(generation) or style.titles.may_mean(generation)
  }

  prove every generation: Generation {
    if surely_says(text, generation) { sure.has(generation) }
  }

  elsewhere + in_place
}

fn sure_generations(found: [Suffix]) -> List<Generation> {
  claim every word in found {
    if not word.is_also_name and word.generation is some(generation) { result.has(generation) }
  }

  claim every generation in result {
    any word in found { word.generation == generation }
  }

  found.filter(word => not word.is_also_name).filter_map(word => word.generation)
}

// Looks up each run of letters, wherever it stands.
pub fn generation_words(text: Str) -> List<Suffix> {
  words.runs(text).filter_map(vocabulary.suffix).filter(suffix => suffix.generation is not none)
}
