// Writes a parsed name in its tidy spelling. Capitals that look deliberate are kept, since the
// person who typed DeShawn or Van Dyke knew more than a rule does.
import unicode
import ./names { Name }
import ./vocabulary
import ./words

pub fn of(name: Name) -> Text {
  var spelled = copy name.titles
  for word in name.given {
    spelled.push(
      if name.has_initials and words.is_short_capitals(word) { word } else { capitalize(word) }
    )
  }

  spelled.push(spell_family(name.family.join(" ")))
  for suffix in name.suffixes.filter(suffix => suffix.generation is not none) {
    spelled.push(suffix.spelling)
  }

  degrees = name.suffixes.filter(suffix => suffix.generation is none)
  ([spelled.join(" ")] + degrees.map(degree => degree.spelling)).join(", ")
}

fn spell_family(family: Str) -> Text {
  runs = words.runs(family)
  var spelled = ""
  for at, run in runs {
    is_lowercase = is_particle_at(runs, at) and not words.is_capitalized(run)
    spelled.add(if is_lowercase { lower(run) } else { spell_run(runs, at) })
  }

  spelled
}

// A particle has more of the name after it, so the Le of Minh Le isn't one.
fn is_particle_at(runs: [Text], at: Int) -> Bool {
  [run, separator, _, ..] = runs[at..] else return false
  vocabulary.is_particle(run) and (separator == " " or separator.char_list().all(words.is_hyphen))
}

fn capitalize(word: Str) -> Text {
  runs = words.runs(word)
  var spelled = ""
  for at in 0..runs.size { spelled.add(spell_run(runs, at)) }
  spelled
}

fn spell_run(runs: [Text], at: Int) -> Text {
  run = runs[at]
  if has_deliberate_capitals(run) or is_lowercase_link(runs, at) { return run }
  if continues_word(runs, at) { lower(run) } else { capitalize_run(run) }
}

// True of Ann, MacLeod and deVries, but not of ANn, aNn or Mcdonald.
fn has_deliberate_capitals(run: Str) -> Bool {
  (prefix, rest) = unicode.split_prefix_where(run, unicode.is_lower)
  if not (prefix.is_empty() or vocabulary.is_particle(prefix)) { return false }

  capitals = rest.char_list().map(unicode.is_upper)
  [true, .., false] = capitals else return false
  if words.has_two_in_a_row(capitals) { return false }

  not rest.starts_with("Mc") or capitals.get(2) == true
}

// True of the single letters in d'Artagnan, van 't Hoff and Ortega y Gasset, when they're typed so.
fn is_lowercase_link(runs: [Text], at: Int) -> Bool {
  match runs[at] {
    "d" => runs[at..] is [_, mark, next, ..] and is_apostrophe(mark) and words.is_capitalized(next)
    "t" => at > 0 and is_apostrophe(runs[at - 1])
    "y" => 2 <= at < runs.size - 2 and runs[at - 1] == " " and runs[at + 1] == " "
    else => false
  }
}

// A capital follows the apostrophe in O'Brien, but not the one in Ka'iulani, or a character that
// can't be seen, such as a soft hyphen.
fn continues_word(runs: [Text], at: Int) -> Bool {
  [.., before, mark] = runs[..at] else return false
  if mark.char_list().all(unicode.is_default_ignorable) { return words.has_letters(before) }
  is_apostrophe(mark) and unicode.grapheme_count(before) > 1
}

fn is_apostrophe(run: Str) -> Bool { run.char_list().all(words.is_apostrophe) }

fn capitalize_run(run: Str) -> Text {
  if run.size > 2 and run.lower_ascii().starts_with("mc") { return "Mc" + title_case(run[2..]) }
  title_case(run)
}

fn title_case(run: Str) -> Text {
  // The whole run is lowered, since a Greek sigma depends on the letter before it.
  var chars = lower(run).char_list(), spelled = ""
  chars[0] = unicode.title_char(run.char_list()[0])
  for c in chars { spelled.push_char(c) }
  spelled
}

// Left to itself, unicode.lower makes İ an i with a second dot above it.
fn lower(run: Str) -> Text { unicode.lower(run.replace("İ", "i")) }
