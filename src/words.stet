// Splits names into words and runs of letters, and compares them without regard to case.
import unicode

// This counts accents and digits too, and the letters of every script.
pub fn is_letter(c: Char) -> Bool { unicode.category(c).label[0] is 'L' | 'M' | 'N' }

pub fn is_apostrophe(c: Char) -> Bool { c is '\'' | '’' | '‘' | '`' | '´' }
pub fn is_hyphen(c: Char) -> Bool { unicode.category(c) is :dash_punctuation }
pub fn joins_people(c: Char) -> Bool { c is '&' | '+' | '/' | ';' }
pub fn has_letters(text: Str) -> Bool { text.char_list().any(is_letter) }

// Returns a form that's the same for two texts that differ only in case, in how their accents are
// encoded, or in the shape of an apostrophe.
pub fn caseless(text: Str) -> Text {
  if text.is_ascii() { return text.lower_ascii() }

  // Going through the capital makes ı and i the same, as they are once a name is capitalized.
  var folded = ""
  for c in unicode.nfc(text).chars {
    folded.push_char(
      if is_apostrophe(c) { '\'' } else { unicode.lower_char(unicode.upper_char(c)) }
    )
  }

  folded
}

// Returns the form in which a word is looked up, so that "(JR.)" is "jr".
pub fn bare(word: Str) -> Text { caseless(unicode.trim_where(word, c => not is_letter(c))) }

// Cuts text into runs of letters, and the single characters between them. Joined, they're the text.
pub fn runs(text: Str) -> List<Text> {
  var found = List<Text>(), in_letters = false
  for c in text.chars {
    if not (in_letters and is_letter(c)) { found.push("") }
    found[found.size - 1].push_char(c)
    in_letters = is_letter(c)
  }

  found
}

pub fn letter_runs(text: Str) -> List<Text> { runs(text).filter(run => has_letters(run)) }

// Splits at spaces, other than those beside a hyphen, and where one is missing, as in "Dr.Smith".
pub fn split(text: Str) -> List<Text> {
  var joined = List<Text>(), follows_hyphen = false
  for word in unicode.words(text) {
    chars = word.char_list()
    if joined.is_empty() or not (follows_hyphen or is_hyphen(chars[0])) { joined.push("") }
    joined[joined.size - 1].add(word)
    follows_hyphen = is_hyphen(chars[chars.size - 1])
  }

  joined.flat_map(word => split_after_periods(word))
}

// Returns the number and the words of each line of a list, unless it's blank or begins with #.
pub fn entries(list: Str) -> List<(Int, Text)> {
  var found = List<(Int, Text)>()
  with_plain_endings = list.trim_prefix("\u{feff}").replace("\r\n", "\n").replace("\r", "\n")
  for index, line in with_plain_endings.lines() {
    entry = split(line).join(" ")
    if not entry.is_empty() and not entry.starts_with("#") { found.push((index + 1, entry)) }
  }

  found
}

// Reports whether a word is like "J.", "J.R.R." or "J.-P.".
pub fn is_initials(word: Str) -> Bool { runs(word).all(run => unicode.grapheme_count(run) == 1) }

pub fn is_lone_letter(word: Str) -> Bool { unicode.grapheme_count(bare(word)) == 1 }

fn split_after_periods(word: Str) -> List<Text> {
  if not word.has('.') or is_initials(word) or bare(word) == "ph.d" { return [word] }

  var found: List<Text> = [""], follows_period = false
  for c in word.chars {
    if follows_period and is_letter(c) { found.push("") }
    found[found.size - 1].push_char(c)
    follows_period = c == '.'
  }

  found
}

pub fn has_lowercase(text: Str) -> Bool { text.char_list().any(unicode.is_lower) }

// Reports whether a word is one capital and then none, as "Ann" and "A." are.
pub fn is_capitalized(word: Str) -> Bool {
  chars = word.char_list()
  chars.first() is some(first) and unicode.is_upper(first) and not chars[1..].any(unicode.is_upper)
}

// True of Smith and McCoy, but not of smith, McCOY or STRAUß.
pub fn is_mixed_case(word: Str) -> Bool {
  capitals = word.char_list().map(unicode.is_upper)
  capitals.has(true) and has_lowercase(word) and not has_two_in_a_row(capitals)
}

pub fn has_two_in_a_row(flags: [Bool]) -> Bool {
  for at in 1..flags.size {
    if flags[at - 1] and flags[at] { return true }
  }

  false
}

// Reports whether a word is two or three capitals, as AJ and JRR are.
pub fn is_short_capitals(word: Str) -> Bool {
  2 <= word.char_count() <= 3 and word.char_list().all(unicode.is_upper)
}

// True of a word with the capitals of letters after a name, as KC, BSc and EdD have.
pub fn has_capitals_of_letters(word: Str) -> Bool {
  begins_with_two_capitals(word) or ends_with_lone_capital(word)
}

// True of EdD and PharmD, but not of McCOY or helenA.
fn ends_with_lone_capital(word: Str) -> Bool {
  chars = word.char_list().filter(c => unicode.is_upper(c) or unicode.is_lower(c))
  [first, .., before, last] = chars else return false
  unicode.is_upper(first) and unicode.is_lower(before) and unicode.is_upper(last)
}

// Brackets, marks before the first letter, and accents that are typed as characters of their own
// don't count.
fn begins_with_two_capitals(word: Str) -> Bool {
  var follows_capital = false
  for c in word.chars {
    if unicode.category(c) is :open_punctuation | :close_punctuation | :nonspacing_mark { continue }
    if not follows_capital and not is_letter(c) { continue }
    if not unicode.is_upper(c) { return false }
    if follows_capital { return true }
    follows_capital = true
  }

  false
}

// Reports whether every bracket and double quote has its partner.
pub fn has_whole_pairs(text: Str) -> Bool {
  var depth = 0, is_quoted = false
  for c in text.chars {
    if c is '"' | '“' | '”' { is_quoted = not is_quoted }
    if c is '(' | '[' | '{' | '<' { depth += 1 }
    if c is ')' | ']' | '}' | '>' { depth -= 1 }
    if depth < 0 { return false }
  }

  depth == 0 and not is_quoted
}
