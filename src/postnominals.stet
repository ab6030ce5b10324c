// Spots letters after a name, such as BSc or KC, that aren't in the vocabulary. Nothing can always
// tell them from a name, so this goes by where a word was typed and how it looks.
import unicode
import ./exceptions { Exceptions }
import ./names { Name, Section }
import ./spelling
import ./vocabulary
import ./words

// A word as it was typed, between spaces and commas.
data Word {
  text: Text,
  is_moved: Bool,  // Tidying would put it in front of the family name.
}

// Reports whether `name`, which was read from `sections`, may have taken such letters for a name.
pub fn may_be_in(name: Name, sections: [Section], exceptions: Exceptions) -> Bool {
  name_words = name.given + name.family
  if not name_words.any(word => words.has_lowercase(word) and not is_particle_in(name, word)) {
    return false
  }

  late = late_words(name, sections)

  // An exception only gives capitals, so it wouldn't keep M.Sc. from being split.
  if late.any(word => has_inner_period(word.text)) { return true }

  suspects = late.filter(word => begins_with_two_capitals(word.text))
  if suspects.is_empty() { return false }
  listed = exceptions.runs_listed_in(spelling.of(name))
  not suspects.all(word => is_settled(word, listed))
}

// Returns the third and later words, once titles, particles and suffixes are set aside.
fn late_words(name: Name, sections: [Section]) -> List<Word> {
  var late = List<Word>(), words_before = 0
  for index, section in sections {
    for (text, name_part) in with_name_parts(section) {
      if name_part.is_empty() { continue }
      if is_particle_in(name, text) and not may_be_name(text, words_before) { continue }
      if words_before >= 2 { late.push(Word { text, is_moved: index > 0 }) }
      words_before += 1
    }
  }

  late
}

// Pairs each typed word with the part of it that isn't a title or a suffix, as Dr.John with John.
fn with_name_parts(section: Section) -> List<(Str, Str)> {
  // These are where the name's words start and end, from the current word and without spaces.
  var start = section.titles.sum(title => title.size)
  var end = start + section.name_words.sum(word => word.size)
  var pairs = List<(Str, Str)>()
  for word in unicode.words(section.text) {
    pairs.push((word, word[start.clamp(0, word.size)..end.clamp(0, word.size)]))
    start -= word.size
    end -= word.size
  }

  pairs
}

// The Al of Al Green and the Le of Minh Le are names.
fn is_particle_in(name: Name, word: Str) -> Bool {
  vocabulary.is_particle(word) and name.given.first() != word and name.family.last() != word
}

// In "Al Green, KC", Al is read as a particle, but is more likely a given name.
fn may_be_name(particle: Str, words_before: Int) -> Bool {
  words.is_capitalized(particle) and words_before == 0 and vocabulary.is_also_given_name(particle)
}

fn has_inner_period(word: Str) -> Bool {
  word.has('.') and not words.is_initials(word) and has_period_between_letters(word.char_list())
}

fn has_period_between_letters(chars: [Char]) -> Bool {
  for at in 2..chars.size {
    if words.is_letter(chars[at - 2]) and chars[at - 1] == '.' and words.is_letter(chars[at]) {
      return true
    }
  }

  false
}

// Brackets, and accents that are typed as characters of their own, don't count.
fn begins_with_two_capitals(word: Str) -> Bool {
  chars = word.char_list().filter(c => {
    unicode.category(c) is not :open_punctuation | :close_punctuation | :nonspacing_mark
  })

  chars is [first, second, ..] and unicode.is_upper(first) and unicode.is_upper(second)
}

// An exception shows that DESHAWN is a name. It also gives BSc its capitals, but can't keep it from
// being moved.
fn is_settled(word: Word, listed: Map<Text, Text>) -> Bool {
  words.runs(word.text).all(run => {
    if not begins_with_two_capitals(run) { return true }
    listed_run = listed.get(words.caseless(run)) else return false
    not (word.is_moved and begins_with_two_capitals(listed_run))
  })
}
