// Reads a person's name, written as "Dr. Anna van der Berg Jr." or "van der Berg Jr., Dr. Anna".
import unicode
import ./doubts { Doubt }
import ./house_style { HouseStyle }
import ./layouts { Layout }
import ./names { Name }
import ./spelling
import ./titles { Titles }
import ./vocabulary { Suffix }
import ./words

data Reading { layout: Layout, name: Name }

// Fails with a Doubt if the text isn't plainly one person's name, since a guess could mangle it.
pub fn parse(text: Str, style: HouseStyle) -> Name {
  reading = with_lone_initial(text, style) else read_as_usual(text, style)
  if would_become_suffix(reading) { fail Doubt.family_name_would_be_suffix }
  if may_be_given_vi(reading.layout) { fail Doubt.vi_in_one_case }
  doubts.check_name(reading.name, reading.layout, style)
  reading.name
}

fn read_as_usual(text: Str, style: HouseStyle) -> Reading {
  Reading.of(lay_out(text, style), style)
}

// Returns the layout with its sure names marked.
fn lay_out(text: Str, style: HouseStyle) -> Layout {
  doubts.check_text(text)
  var layout = Layout.of(text, style)
  mark_family_senior(edit layout, style.titles)
  mark_given_names(edit layout)
  mark_family_mbe(edit layout, style)
  layout
}

fn Reading.of(take layout: Layout, style: HouseStyle) -> Reading {
  layout.find_suffixes()
  titles = layout.titles()
  name_words = layout.name_words()
  doubts.check_layout(layout, titles, name_words, style)
  name = Name.of(titles, name_words, layout.suffixes(), style.exceptions)
  Reading { layout, name }
}

// Reads a lone I or V after the comma as an initial, if any other letter would be one there. So it
// reads "del Rio, V.", but not "John Smith, V" or "del Rio, V, Juan".
fn with_lone_initial(text: Str, style: HouseStyle) -> Reading? {
  after_comma = try text.cut(',').1
  runs = unicode.split_where(after_comma, c => not words.is_letter(c))
  if not runs.any(run => run.char_count() == 1 and vocabulary.suffix(run) is not none) {
    return none
  }

  var layout = lay_out(text, style) catch _ { return none }
  at = try layout.sections[1..].find_where(section => {
    section.untitled() is [word, ..] and words.is_lone_letter(word)
  })

  layout.sections[at + 1].sure_names.push(0)
  reading = Reading.of(layout, style) catch _ { return none }
  if doubts.has_one_family_name(reading.name, reading.layout, style) { reading } else { none }
}

// In "Smith, John V", the V is an initial, and in "Tran, Thi Vi", the Vi is a given name.
fn mark_given_names(edit layout: Layout) {
  for edit section in layout.sections[1..] {
    if last_given_name_at(section.untitled()) is some(at) { section.sure_names.push(at) }
  }
}

fn last_given_name_at(after_comma: [Text]) -> Int? {
  for at in reverse 1..after_comma.size {
    word = after_comma[at]
    if vocabulary.suffix(word) is none { return none }
    if words.is_lone_letter(word) { return at }
    if words.runs(word).has("Vi") and vocabulary.can_be_name(after_comma[at - 1]) { return at }
  }

  none
}

fn mark_family_senior(edit layout: Layout, titles: Titles) {
  [first, _, ..] = layout.sections else return
  at = (family_senior_at(first.typed, titles) else return) - first.titles.size
  if at >= 0 { layout.sections[0].sure_names.push(at) }
}

// Once it's last, the family name of "Senior, John Paul" would be read as a suffix.
fn would_become_suffix(reading: Reading) -> Bool {
  first = reading.layout.sections[0].name_words()
  at = reading.layout.sections[0].last_name_at()
  words_before = reading.name.given.size + reading.name.family.size - first.size + at
  words_before >= 2 and vocabulary.read_suffix(first[at], words_before)?.generation is not none
}

// Such a family name isn't a suffix, but the V of "Senior V, John Paul" is.
fn suffix_after_family(reading: Reading) -> List<Suffix> {
  if not would_become_suffix(reading) { return [] }
  first = reading.layout.sections[0]
  layouts.trailing_suffixes(first.name_words()[first.last_name_at() + 1..], 2)
}

// Mbe is a family name after just one other name, if it's typed so or an exception spells it so.
fn mark_family_mbe(edit layout: Layout, style: HouseStyle) {
  word = layout.sections[0].untitled().get(1) else return
  as_name = vocabulary.as_family_name(word) else return
  var marked = copy layout
  marked.sections[0].sure_names.push(1)
  if word == as_name or is_listed_as(as_name, word, marked, style) { layout = marked }
}

// An exception is for a tidied name, which may have its titles and suffixes in other places.
fn is_listed_as(as_name: Text, word: Text, marked: Layout, style: HouseStyle) -> Bool {
  Reading { name, .. } = Reading.of(marked, style) catch _ { return false }
  at = name.titles.size + ((name.given + name.family).find(word) else panic("it's read as a name"))
  style.exceptions.covering(spelling.of(name), at, at + 1) is some(exception)
    and words.runs(exception).has(as_name)
}

// Finds a word such as Senior that has to be the family name, since nothing but titles and prefixes
// stand in front of it, as in "de la Senior, Ana" and "Mr and Mrs Senior, OBE".
fn family_senior_at(before_comma: [Text], titles: Titles) -> Int? {
  at = try before_comma.find_where(word => {
    vocabulary.suffix(word) is some(suffix)
      and suffix.is_also_name
      and suffix.generation is not none
  })

  start = before_comma[..at].find_where(word => {
    titles.spelling(word) is none and words.bare(word) is not "and" | "or"
  })

  is_family = before_comma[(start else at)..at].all(word => {
    vocabulary.can_precede_family(word) and not vocabulary.is_also_family_name(word)
  })

  if is_family { at } else { none }
}

// Returns a name's suffixes even if it's unclear, or none if it can't be sorted into parts at all.
// The exceptions only count where they show an initial, as in "Garcia Lopez, V.".
pub fn parse_suffixes(text: Str, style: HouseStyle) -> List<Suffix>? {
  reading = with_lone_initial(text, style)
    else (read_as_usual(text, style.without_exceptions()) catch _ { return none })
  suffix_after_family(reading) + reading.name.suffixes
}

// Returns the suffixes that end a text which can't be sorted into parts.
pub fn suffixes_at_end(text: Str, titles: Titles) -> List<Suffix> {
  runs = words.letter_runs(text)
  start = match text.cut(',') {
    (before_comma, some(_)) => {
      family_senior_at(words.letter_runs(before_comma), titles).map(at => at + 1) else 0
    }
    else => 0
  }

  layouts.trailing_suffixes(runs[start..], start)
}

// Only its capitals tell the suffix of "Smith, John VI" from a given name, so "TRAN, THI VI" could
// have either.
fn may_be_given_vi(layout: Layout) -> Bool {
  given = layout.given_section() else return false
  word = given.untitled().get(given.name_words().size) else return false
  if words.bare(word) != "vi" { return false }
  chars = (layout.name_words() + [word]).join("").char_list()
  not (chars.any(unicode.is_upper) and chars.any(unicode.is_lower))
}
