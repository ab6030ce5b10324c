// Spots letters after a name, such as BSc or KC, that aren't in the vocabulary. Nothing can always
// tell them from a name, so this goes by where a word was typed and how it looks.
import unicode
import ./house_style { HouseStyle }
import ./layouts { Section }
import ./names { Name }
import ./spelling
import ./vocabulary
import ./words

// A word as it was typed, between spaces and commas, or from an opening bracket.
data Word {
  text: Text,
  name_part: Text,    // This leaves out any title or suffix, such as the Dr. of Dr.John.
  words_before: Int,  // Those that are set aside don't count.
  is_moved: Bool,     // Tidying would put it in front of the family name.
}

// Reports whether `name`, which was read from `sections`, may have taken such letters for a name.
pub fn may_be_in(name: Name, sections: [Section], style: HouseStyle) -> Bool {
  // Most names have no such word anywhere, which is quicker to see.
  if not sections.any(section => typed_words(section.text).any(looks_like_letters)) { return false }

  left = words_left(name, sections)
  if not left.any(word => words.has_lowercase(word.name_part)) { return false }
  late = left.filter(word => word.words_before >= 2)

  // An exception only gives capitals, so it wouldn't keep M.Sc. from being split.
  if late.any(word => has_inner_period(word.text)) { return true }

  // With a space in it, as in "M. Sc.", it only comes to harm by being moved. A title is no part of
  // such letters, so "Smith, J. A. Mrs." has none.
  moved_names = late.filter(word => word.is_moved and not word.name_part.is_empty())
  if has_spaced_letters(moved_names) { return true }

  suspects = late.filter(word => words.has_capitals_of_letters(word.text))
  if suspects.is_empty() { return false }
  listed_runs = style.exceptions.runs_listed_in(spelling.of(name))
  not suspects.all(word => is_settled(word, listed_runs))
}

// Returns the words that are left once titles, particles and suffixes are set aside.
fn words_left(name: Name, sections: [Section]) -> List<Word> {
  var left = List<Word>(), words_before = 0
  for index, section in sections {
    late_titles = Set.of(section.typed.last_items(section.late_titles.size))
    for (text, name_part) in with_name_parts(section) {
      word = Word { text, name_part, words_before, is_moved: index > 0 or name_part.is_empty() }
      if is_set_aside(word, name, section) and not may_end_in_letters(text, late_titles) {
        continue
      }

      left.push(word)

      // J.Smith is a given and a family name, though it has no space.
      words_before += words.split(name_part).size
    }
  }

  left
}

fn is_set_aside(word: Word, name: Name, section: Section) -> Bool {
  // The MS of "Helen Price, MS" is read as a title, the DO of "PRICE, Helen DO" as a particle, and
  // the DA of "Price, Helen DA" as initials.
  is_read_as_initials = words.is_short_capitals(word.text) and name.given.last() == word.text
  may_be_degree =
    word.words_before >= 2 and (vocabulary.is_also_degree(word.text) or is_read_as_initials)
  if word.name_part.is_empty() {
    return not (may_be_degree and section.name_words().is_empty())
  }

  vocabulary.is_particle(word.text) and not may_be_degree and not may_be_name(word, name)
}

// A title that's typed last may be letters too, as in "Helen Price MS", or the end of some.
fn may_end_in_letters(word: Str, late_titles: Set<Text>) -> Bool {
  if late_titles.is_empty() { return false }
  parts = words.split(word)
  late = parts.filter(part => late_titles.has(part))
  late.any(part => words.has_capitals_of_letters(part)) or 0 < late.size < parts.size
}

// No particle begins the given names or ends the family name. Those in "Dr Van Morrison KC",
// "Al Green, KC" and "Minh Le KC" are read as particles, but may well be names too.
fn may_be_name(particle: Word, name: Name) -> Bool {
  text = particle.text
  if name.given.first() == text or name.family.last() == text { return true }
  if not words.is_capitalized(text) { return false }

  if name.given.is_empty() and name.family[0] == text { return true }

  match particle.words_before {
    // "Van Morrison, BSc" has letters, but "Van Dyke, AJ" has initials.
    0 => vocabulary.is_also_given_name(text)
      or (name.family[0] == text and not name.given.any(word => words.is_short_capitals(word)))
    1 => vocabulary.is_also_family_name(text)
    else => false
  }
}

// Pairs each typed word with the part of it that isn't a title or a suffix, as Dr.John with John.
fn with_name_parts(section: Section) -> List<(Str, Str)> {
  // These locate the name's own words from the current word, in bytes that aren't spaces.
  var start = section.typed[..section.titles.size].sum(word => word.size)
  var end = start + section.name_words().sum(word => word.size)
  var pairs = List<(Str, Str)>()
  for word in typed_words(section.text) {
    pairs.push((word, word[start.clamp(0, word.size)..end.clamp(0, word.size)]))
    start -= word.size
    end -= word.size
  }

  pairs
}

// A bracket begins a word even if the space before it is missing, as in "Price(KC)".
fn typed_words(text: Str) -> List<Str> {
  var found = List<Str>()
  for word in unicode.words(text) {
    var start = 0
    for at in 1..word.size {
      if word[at] is not '(' | '[' { continue }
      found.push(word[start..at])
      start = at
    }

    found.push(word[start..])
  }

  found
}

fn looks_like_letters(word: Str) -> Bool {
  words.has_capitals_of_letters(word) or (word.has('.') and not words.is_initials(word))
}

// True of "M. Sc." and "Ph. D.", but not of "A. B.".
fn has_spaced_letters(late: [Word]) -> Bool {
  for at in 1..late.size {
    joined = late[at - 1].text + late[at].text
    if late[at - 1].text.ends_with(".") and joined.ends_with(".") and has_inner_period(joined) {
      return true
    }
  }

  false
}

fn has_inner_period(word: Str) -> Bool {
  word.has('.') and has_period_between_letters(word.char_list()) and not words.is_initials(word)
}

fn has_period_between_letters(chars: [Char]) -> Bool {
  for at in 2..chars.size {
    if words.is_letter(chars[at - 2]) and chars[at - 1] == '.' and words.is_letter(chars[at]) {
      return true
    }
  }

  false
}

// An exception shows that DESHAWN is a name. It also gives BSc its capitals, but can't keep it from
// being moved.
fn is_settled(word: Word, listed_runs: Map<Text, Text>) -> Bool {
  words.runs(word.text).all(run => {
    if not words.has_capitals_of_letters(run) { return true }
    listed_run = listed_runs.get(words.caseless(run)) else return false
    not (word.is_moved and words.has_capitals_of_letters(listed_run))
  })
}
