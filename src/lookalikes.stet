// Tells where Mbe, Senior, Vi and a lone I or V are names, though each could be a suffix. Such a
// word is marked in the layout as a sure name, and no suffix is then read at it or in front of it.
import unicode
import ./doubts { Doubt }
import ./house_style { HouseStyle }
import ./layouts { Layout }
import ./readings { Reading }
import ./spelling
import ./titles { Titles }
import ./vocabulary { Suffix }
import ./words

// Returns a text's layout with its sure names marked. Fails with a Doubt if it can't be a name.
pub fn marked_layout(text: Str, style: HouseStyle) -> Layout {
  from text

  doubts.check_text(text)
  var layout = Layout.of(text, style)
  mark_given_names(edit layout)
  mark_family_senior(edit layout, style.titles)

  // This comes last, since it may have to read the name.
  mark_family_mbe(edit layout, style)
  layout
}

// Fails with a Doubt if one of these words could well be read the other way.
pub fn check(reading: Reading) {
  if would_be_suffix(reading) { fail Doubt.family_name_would_be_suffix }
  if has_vi_in_one_case(reading.layout) { fail Doubt.vi_in_one_case }
}

// **Mbe** is a family name after just one other name, if it's typed or listed that way.
fn mark_family_mbe(edit layout: Layout, style: HouseStyle) {
  word = layout.sections[0].untitled().get(1) else return
  if words.bare(word) != "mbe" { return }
  var marked = copy layout
  marked.sections[0].sure_names.push(1)
  if word == "Mbe" or is_listed_as_mbe(word, marked, style) { layout = marked }
}

// An exception is for a tidied name, which may have its titles and suffixes in other places.
fn is_listed_as_mbe(word: Text, marked: Layout, style: HouseStyle) -> Bool {
  Reading { name, .. } = Reading.of(marked, style) catch _ { return false }
  at = name.titles.size + ((name.given + name.family).find(word) else panic("it's read as a name"))
  style.exceptions.covering(spelling.of(name), at, at + 1) is some(exception)
    and words.runs(exception).has("Mbe")
}

// **Senior** is the family name before a comma, if nothing but titles and prefixes stand in front
// of it, as in "de la Senior, Ana". So is any other generation that may be a name, such as Junior.
fn mark_family_senior(edit layout: Layout, titles: Titles) {
  [first, _, ..] = layout.sections else return
  at = (family_senior_at(first.typed, titles) else return) - first.titles.size
  if at >= 0 { layout.sections[0].sure_names.push(at) }
}

// The titles may be a couple's, as in "Mr and Mrs Senior, OBE".
pub fn family_senior_at(before_comma: [Text], titles: Titles) -> Int? {
  at = try before_comma.find_where(word => {
    vocabulary.suffix(word) is some(suffix)
      and suffix.is_also_name
      and suffix.generation is not none
  })

  start = before_comma[..at].find_where(word => {
    titles.spelling(word) is none and words.bare(word) is not "and" | "or"
  })

  is_family = before_comma[(start else at)..at].all(word => {
    vocabulary.can_precede_family(word) and not vocabulary.is_also_family_name(word)
  })

  if is_family { at } else { none }
}

// Once it's last, the family name of "Senior, John Paul" would be read as a suffix.
fn would_be_suffix(reading: Reading) -> Bool {
  first = reading.layout.sections[0].name_words()
  at = reading.layout.sections[0].last_name_at()
  words_before = reading.name.given.size + reading.name.family.size - first.size + at
  words_before >= 2 and vocabulary.read_suffix(first[at], words_before)?.generation is not none
}

// That family name isn't a suffix, but the V of "Senior V, John Paul" is.
pub fn suffix_after_senior(reading: Reading) -> List<Suffix> {
  if not would_be_suffix(reading) { return [] }
  first = reading.layout.sections[0]
  layouts.trailing_suffixes(first.name_words()[first.last_name_at() + 1..], 2)
}

// **Vi, I and V** are given names after a comma and another word, as in "Tran, Thi Vi" and "Smith,
// John V". Vi has to be typed just so, and to follow a name.
fn mark_given_names(edit layout: Layout) {
  for edit section in layout.sections[1..] {
    if given_lookalike_at(section.untitled()) is some(at) { section.sure_names.push(at) }
  }
}

// Only the last one matters, and only if nothing but suffixes follow it.
fn given_lookalike_at(after_comma: [Text]) -> Int? {
  for at in reverse 1..after_comma.size {
    word = after_comma[at]
    if vocabulary.suffix(word) is none { return none }
    if words.is_lone_letter(word) { return at }
    if words.runs(word).has("Vi") and vocabulary.can_be_name(after_comma[at - 1]) { return at }
  }

  none
}

// Only its capitals tell the suffix of "Smith, John VI" from a given name, so "TRAN, THI VI" could
// have either.
fn has_vi_in_one_case(layout: Layout) -> Bool {
  given = layout.given_section() else return false
  word = given.untitled().get(given.name_words().size) else return false
  if words.bare(word) != "vi" { return false }
  chars = (layout.name_words() + [word]).join("").char_list()
  not (chars.any(unicode.is_upper) and chars.any(unicode.is_lower))
}

// **A lone I or V** straight after the comma is an initial, if any other letter would be one there.
// Only reading it so can show that. This reads "del Rio, V.", but returns none for "John Smith, V"
// and "del Rio, V, Juan".
pub fn read_with_lone_initial(text: Str, style: HouseStyle) -> Reading? {
  after_comma = try text.cut(',').1
  runs = unicode.split_where(after_comma, c => not words.is_letter(c))
  if not runs.any(run => run.char_count() == 1 and vocabulary.suffix(run) is not none) {
    return none
  }

  var layout = marked_layout(text, style) catch _ { return none }
  at = try layout.sections[1..].find_where(section => {
    section.untitled() is [word, ..] and words.is_lone_letter(word)
  })

  layout.sections[at + 1].sure_names.push(0)
  reading = Reading.of(layout, style) catch _ { return none }
  if doubts.has_one_family_name(reading.name, reading.layout, style) { reading } else { none }
}
