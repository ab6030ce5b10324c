// A person's name in its parts, and the rules that tell the given names from the family name.
import unicode
import ./exceptions { Exceptions }
import ./listed_letters
import ./vocabulary { Suffix }
import ./words

// Titles and suffixes have their tidy spellings. The other words are as they were typed.
pub data Name {
  titles: List<Text> = [],
  given: List<Text> = [],
  family: List<Text>,
  suffixes: List<Suffix> = [],
  has_initials: Bool = false,  // Its given names of two or three capitals are initials, as AJ is.
}

// Divides a name's own words, which are in their tidy order, into given and family names.
pub fn Name.of(
  take titles: List<Text>,
  name_words: [Text],
  take suffixes: List<Suffix>,
  exceptions: Exceptions,
) -> Name {
  // The case of the family name shows what short capitals are, so listed letters mustn't hide it.
  letter_count = if name_words.any(word => words.is_short_capitals(word)) {
    listed_letters.for_initials(name_words, exceptions).size
  } else {
    0
  }

  own = name_words[..name_words.size - letter_count]
  start = family_start(name_words, not titles.is_empty(), words.is_mixed_case(own[own.size - 1]))
  Name {
    titles,
    given: copy name_words[..start],
    family: copy name_words[start..],
    suffixes,
    has_initials: name_words[..start].any(word => words.is_short_capitals(word))
      and is_case_deliberate(own, min(start, own.size - 1)),
  }
}

// The family name begins at the first prefix, or else it's the last word. The first word is a
// given name in "Van Morrison", but not in "Mr. van Dijk".
fn family_start(name_words: [Text], has_title: Bool, is_family_mixed_case: Bool) -> Int {
  for at, word in name_words {
    if at == 0 and not (has_title and vocabulary.can_begin_family(word)) { continue }

    if is_family_mixed_case and begins_with_initials(name_words[at..]) { continue }

    // In "José Ortega y Gasset", the y joins two family names.
    if word == "y" and 2 <= at < name_words.size - 1 { return at - 1 }
    if words.runs(word).any(run => vocabulary.is_prefix(run)) { return at }
  }

  name_words.size - 1
}

// True of "TE Lawrence", but not of "VAN DER Berg".
fn begins_with_initials(name_words: [Text]) -> Bool {
  [word, next, ..] = name_words else return false
  words.is_short_capitals(word)
    and not (words.is_short_capitals(next) and vocabulary.is_particle(next))
}

// The capitals of "AJ Smith" and "JRR Tolkien" are meant, but not those of "JO SMITH" or "IAN
// McDONALD".
fn is_case_deliberate(name_words: [Text], family_at: Int) -> Bool {
  name_words[family_at..].any(word => words.has_lowercase(word))
    and has_lowercase_beyond_prefixes(name_words)
}

// The last piece is no prefix, even if it's spelled like one, as in "AJ Le".
fn has_lowercase_beyond_prefixes(name_words: [Text]) -> Bool {
  pieces = words.letter_runs(name_words.join(" ")).flat_map(run => split_at_capitals(run))
  words.has_lowercase(pieces[pieces.size - 1])
    or pieces.any(piece => words.has_lowercase(piece) and not vocabulary.is_prefix(piece))
}

// Splits where a capital follows a small letter, so that McDONALD is Mc and DONALD.
fn split_at_capitals(run: Str) -> List<Text> {
  var pieces: List<Text> = [""], follows_small = false
  for c in run.chars {
    if follows_small and unicode.is_upper(c) { pieces.push("") }
    pieces[pieces.size - 1].push_char(c)
    follows_small = unicode.is_lower(c)
  }

  pieces
}
