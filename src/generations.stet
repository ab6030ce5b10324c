// Reads a name's generational suffixes, such as Jr., which keep a father apart from his son.
import ./house_style { HouseStyle }
import ./parser
import ./vocabulary { Generation, Suffix }
import ./words

// All that a name says about its generation, each list in the order it's written. Most names say
// nothing, and few have more than one suffix.
pub data Generations {
  // Names only match if these are the same. They count in an unclear name too.
  suffixes: List<Generation> = [],

  // A listed Sr. that's read as a title, in a name with no suffix. It doesn't count in matching,
  // but it can clash, since the old cleaner writes "Walter Pruitt, Sr" as "Sr Walter Pruitt".
  titles: List<Generation> = [],

  // The suffixes that are only read because of an exception, as `Paul Mbe` makes one of the Senior
  // in "Paul MBE, Senior (Dr)". They can clash, and are matched as words of the name.
  by_exception: List<Generation> = [],
}

// Returns the suffixes, or else the titles. Tidying has to keep these.
pub fn Generations.written(self) -> [Generation] {
  if @suffixes.is_empty() { @titles } else { @suffixes }
}

pub fn Generations.is_empty(self) -> Bool { @written().is_empty() and @by_exception.is_empty() }

// Returns what has to be the same in two names, if neither is empty, for them not to clash.
pub fn Generations.compared(self) -> ([Generation], [Generation]) {
  if @written().is_empty() { (@by_exception, []) } else { (@written(), @by_exception) }
}

// True if the two names can't be one person's, whatever the decisions say.
pub fn Generations.clashes_with(self, other: Generations) -> Bool {
  not @is_empty() and not other.is_empty() and @compared() != other.compared()
}

// True if a word of the text may mean this generation, as Senior may.
pub spec fn may_say(text: Str, generation: Generation) -> Bool {
  any word in generation_words(text) { word.generation == generation }
}

// True if a word of the text can mean nothing else, as with Sr. or III.
pub spec fn surely_says(text: Str, generation: Generation) -> Bool {
  any word in generation_words(text) { word.generation == generation and not word.is_also_name }
}

// This is `of(text, style).written()`, for claims about a typed name, which `of` isn't called on.
pub spec fn written_in(text: Str, style: HouseStyle) -> List<Generation> {
  copy read_written(text, generation_words(text), style).written()
}

pub fn of(text: Str, style: HouseStyle) -> Generations {
  // The parser only decides about words that may be names or listed titles. It can't hide any other
  // Jr., or make one up.
  claim every generation: Generation {
    if surely_says(text, generation) and not style.titles.may_mean(generation) {
      result.suffixes.has(generation)
    }
  }

  claim every generation: Generation {
    if surely_says(text, generation) {
      result.written().has(generation)
        or (style.titles.may_mean(generation) and not result.written().is_empty())
    }
  }

  claim every generation in result.written() { may_say(text, generation) }
  claim result.written() == written_in(text, style)

  found = generation_words(text)
  read = read_written(text, found, style)
  Generations { ..read, by_exception: read_by_exception(text, found, read.suffixes, style) }
}

// True if a new spelling has the generations that were written in the typed name. A suffix can come
// to light, as the V of "Smith V, John" does, but one that was read has to stay.
pub fn are_kept(typed: Str, spelling: Str, style: HouseStyle) -> Bool {
  before = read_written(typed, generation_words(typed), style)
  if before.written().is_empty() { return true }
  after = read_written(spelling, generation_words(spelling), style)

  // A listed Sr. at the front can't make up for a Senior that's lost.
  before.written() == after.written()
    and (before.suffixes.is_empty() or not after.suffixes.is_empty())
}

// Leaves out `by_exception`, which may take another parse. `found` holds the generation words.
fn read_written(text: Str, found: [Suffix], style: HouseStyle) -> Generations {
  if found.is_empty() { return Generations {} }
  suffixes = read_suffixes(text, found, style)
  if suffixes.is_empty() { return Generations { titles: sure_generations(found) } }
  Generations { suffixes }
}

fn read_suffixes(text: Str, found: [Suffix], style: HouseStyle) -> List<Generation> {
  claim every word in found {
    if not word.is_also_name and word.generation is some(generation) {
      result.has(generation) or style.titles.may_mean(generation)
    }
  }

  claim every generation in result {
    any word in found { word.generation == generation }
  }

  parsed = parser.parse_suffixes(text, style)
  is_parsed = parsed is not none
  possible = Set.of(found.filter_map(word => word.generation))
  in_place = (parsed else parser.suffixes_at_end(text, style.titles))
    .filter_map(suffix => suffix.generation)
    .filter(each => possible.has(each))
  placed = Set.of(in_place)
  sure = sure_generations(found)
  prove every generation in in_place {
    any word in found { word.generation == generation }
  }

  // In a name that can be parsed, such a word is only out of place if it's a listed title.
  elsewhere =
    sure.filter(each => not placed.has(each) and not (is_parsed and style.titles.may_mean(each)))
  prove every generation in sure {
    elsewhere.has(generation) or in_place.has(generation) or style.titles.may_mean(generation)
  }

  elsewhere + in_place
}

fn read_by_exception(
  text: Str,
  found: [Suffix],
  suffixes: [Generation],
  style: HouseStyle,
) -> List<Generation> {
  // This saves parsing most names again.
  seen = Set.of(suffixes)
  if not found.any(word => is_passed_over(word, seen)) { return [] }

  name = parser.parse(text, style) catch _ { return [] }
  name.suffixes.filter(word => is_passed_over(word, seen)).filter_map(word => word.generation)
}

fn is_passed_over(word: Suffix, seen: Set<Generation>) -> Bool {
  word.is_also_name and word.generation is some(generation) and not seen.has(generation)
}

fn sure_generations(found: [Suffix]) -> List<Generation> {
  claim every word in found {
    if not word.is_also_name and word.generation is some(generation) { result.has(generation) }
  }

  claim every generation in result {
    any word in found { word.generation == generation }
  }

  found.filter(word => not word.is_also_name).filter_map(word => word.generation)
}

// Looks up each run of letters, wherever it stands.
fn generation_words(text: Str) -> List<Suffix> {
  words.runs(text).filter_map(vocabulary.suffix).filter(suffix => suffix.generation is not none)
}
