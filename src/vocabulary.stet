// The words that have a special meaning in a name.
import ./words

// Each title is written in its tidy spelling.
const titles: List<Text> = [
  "Mr.", "Mrs.", "Ms.", "Mx.", "Miss", "Dr.", "Doctor", "Prof.", "Professor", "Rev.", "Reverend",
  "Fr.", "Father", "Sister", "Rabbi", "Sir", "Dame", "Lord", "Lady", "Capt.", "Col.", "Sgt.",
]

const title_spellings = Map.of(titles, title => (words.bare(title), title))

// Returns the tidy spelling of a title, or none if the word isn't one.
pub fn title(word: Str) -> Text? { title_spellings.get(words.bare(word)) }

// These titles are so seldom names that they count at the end of one, even without brackets.
pub fn can_come_last(word: Str) -> Bool {
  words.caseless(word.trim_suffix(".")) is "mr" | "mrs" | "ms" | "mx" | "miss" | "dr" | "prof"
    | "rev"
}

// Nobody has two of these.
pub fn is_plain_title(word: Str) -> Bool { words.bare(word) is "mr" | "mrs" | "ms" | "mx" | "miss" }

// Suffixes that mean the same, such as III and 3rd, have one Generation. Jr. and II don't, since
// they can be two men in one family.
pub type Generation = junior | senior | numbered(Int)

pub data Suffix {
  spelling: Text,
  generation: Generation? = none,  // Degrees and honors have none.
  is_also_name: Bool = false,      // It could be a name or initials instead.
}

const suffixes: List<Suffix> = [
  Suffix { spelling: "Jr.", generation: :junior },
  Suffix { spelling: "Jnr.", generation: :junior },
  Suffix { spelling: "Junior", generation: :junior, is_also_name: true },
  Suffix { spelling: "Júnior", generation: :junior, is_also_name: true },
  Suffix { spelling: "Sr.", generation: :senior },
  Suffix { spelling: "Snr.", generation: :senior },
  Suffix { spelling: "Senior", generation: :senior, is_also_name: true },
  Suffix { spelling: "I", generation: :numbered(1), is_also_name: true },
  Suffix { spelling: "II", generation: :numbered(2) },
  Suffix { spelling: "III", generation: :numbered(3) },
  Suffix { spelling: "IV", generation: :numbered(4) },
  Suffix { spelling: "V", generation: :numbered(5), is_also_name: true },
  Suffix { spelling: "VI", generation: :numbered(6), is_also_name: true },
  Suffix { spelling: "VII", generation: :numbered(7) },
  Suffix { spelling: "VIII", generation: :numbered(8) },
  Suffix { spelling: "IX", generation: :numbered(9) },
  Suffix { spelling: "1st", generation: :numbered(1) },
  Suffix { spelling: "2nd", generation: :numbered(2) },
  Suffix { spelling: "3rd", generation: :numbered(3) },
  Suffix { spelling: "4th", generation: :numbered(4) },
  Suffix { spelling: "5th", generation: :numbered(5) },
  Suffix { spelling: "6th", generation: :numbered(6) },
  Suffix { spelling: "7th", generation: :numbered(7) },
  Suffix { spelling: "8th", generation: :numbered(8) },
  Suffix { spelling: "9th", generation: :numbered(9) },
  Suffix { spelling: "PhD" },
  Suffix { spelling: "Ph.D." },
  Suffix { spelling: "MD", is_also_name: true },
  Suffix { spelling: "M.D.", is_also_name: true },
  Suffix { spelling: "RN", is_also_name: true },
  Suffix { spelling: "DDS" },
  Suffix { spelling: "CPA" },
  Suffix { spelling: "MBA", is_also_name: true },
  Suffix { spelling: "Esq." },
  Suffix { spelling: "OBE", is_also_name: true },
  Suffix { spelling: "MBE" },
  Suffix { spelling: "CBE" },
]

const suffix_by_word = Map.of(suffixes, each => (words.bare(each.spelling), each))

pub fn suffix(word: Str) -> Suffix? { suffix_by_word.get(words.bare(word)) }

// Returns the suffix that a word is read as. `words_before` counts those in front of it, apart from
// titles.
pub fn read_suffix(word: Str, words_before: Int) -> Suffix? {
  found = try suffix(word)
  if not found.is_also_name { return found }

  // Tom Senior has no suffix, and nor has "Smith, M.D.".
  if words_before < 2 { return none }
  if not words.is_capitalized(word) { return found }

  // Typed like a name, it may be one. Mba isn't taken for a degree, which grouping would ignore.
  // Vi may still be a generation, but keeps its spelling.
  if found.generation is none { none } else { Suffix { ..found, spelling: word } }
}

// A word such as "and" means that this isn't one person, and a suffix that it's in an odd order.
pub fn can_be_name(word: Str) -> Bool {
  words.has_letters(word)
    and words.bare(word) is not "and" | "the"
    and not words.runs(word).any(run => suffix(run) is some(s) and not s.is_also_name)
}

const particles = Set.of<Text>([
  "af", "al", "ap", "bin", "binti", "da", "dal", "das", "de", "degli", "dei", "del", "della", "den",
  "der", "des", "di", "do", "dos", "du", "el", "ibn", "la", "las", "le", "los", "née", "te", "ten",
  "ter", "van", "vom", "von", "zu", "zur",
])

// A particle is a small word before a family name, such as the van in van Gogh.
pub fn is_particle(word: Str) -> Bool { particles.has(words.caseless(word)) }

// After a title, most particles begin a family name, but these are more often given names.
pub fn is_also_given_name(word: Str) -> Bool {
  words.caseless(word) is "al" | "del" | "della" | "des" | "di"
}

// True if a name that begins with this word may be just a family name, as "van Dijk" is.
pub fn can_begin_family(word: Str) -> Bool { is_particle(word) and not is_also_given_name(word) }

// These particles are common family names too, as in Minh Le.
pub fn is_also_family_name(word: Str) -> Bool { words.caseless(word) is "das" | "do" | "du" | "le" }

// In capitals, this title and this particle are degrees too.
pub fn is_also_degree(word: Str) -> Bool {
  words.bare(word) is "ms" | "do" and not words.has_lowercase(word)
}

// A prefix belongs to the family name that follows it. Mc and Mac are, though they keep a capital.
pub fn is_prefix(word: Str) -> Bool { is_particle(word) or words.caseless(word) is "mc" | "mac" }

// A single family name may have these words in front of it, as "Mac Leod" and "St. John" do.
pub fn can_precede_family(word: Str) -> Bool {
  is_prefix(word) or words.caseless(word) is "st" | "st."
}
