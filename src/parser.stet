// Reads a person's name, written as "Dr. Anna van der Berg Jr." or "van der Berg Jr., Dr. Anna".
import unicode
import ./house_style { HouseStyle }
import ./layouts { Layout, Section }
import ./names { Name }
import ./postnominals
import ./spelling
import ./titles { Titles }
import ./vocabulary { Suffix }
import ./words

data Reading { layout: Layout, name: Name }

// Returns none if the text isn't plainly one person's name, since a guess could mangle it.
pub fn parse(text: Str, style: HouseStyle) -> Name? {
  reading = try (with_lone_initial(text, style) else read_as_usual(text, style))
  if would_become_suffix(reading) or may_be_given_vi(reading.layout) { return none }
  if may_hide_given_name(reading.layout, style.titles) { return none }
  if not reading.has_one_family_name(style) { return none }
  if postnominals.may_be_in(reading.name, reading.layout.sections, style) { return none }
  reading.name
}

fn read_as_usual(text: Str, style: HouseStyle) -> Reading? {
  Reading.of(try lay_out(text, style), style)
}

// Returns the layout with its sure names marked.
fn lay_out(text: Str, style: HouseStyle) -> Layout? {
  chars = text.char_list()
  if chars.any(is_out_of_place) or not chars.any(words.is_letter) { return none }
  var layout = Layout.of(text, style)
  mark_family_senior(edit layout, style.titles)
  mark_given_names(edit layout)
  mark_family_mbe(edit layout, style)
  layout
}

fn Reading.of(take layout: Layout, style: HouseStyle) -> Reading? {
  layout.find_suffixes()
  if layout.sections[0].name_words().is_empty() { return none }
  if layout.sections.count(section => not section.name_words().is_empty()) > 2 { return none }
  titles = layout.titles()
  name_words = layout.name_words()
  if not name_words.all(word => can_be_name(word) or is_sure_name(word, layout)) { return none }
  if may_be_degree(layout) or are_two_people(titles, name_words, layout.sections) { return none }
  if parts_a_pair(layout) or leaves_title_inside(layout, style) { return none }
  if layouts.is_only_family_name(name_words) and may_hide_initials(layout, style.titles) {
    return none
  }

  name = Name.of(titles, name_words, layout.suffixes(), style.exceptions)
  Reading { layout, name }
}

fn is_sure_name(word: Str, layout: Layout) -> Bool {
  layout.sections.any(section => section.sure_names.any(at => section.untitled()[at] == word))
}

// A comma, a title or a suffix can part a pair of brackets, as in "Robert Smith (Bob Jr)".
fn parts_a_pair(layout: Layout) -> Bool {
  layout.sections.any(section => not words.has_whole_pairs(section.name_words().join(" ")))
    and words.has_whole_pairs(layout.text)
}

// Only the last word or brackets are moved, so the Rev of "Smith, John Rev Dr" would be left in.
fn leaves_title_inside(layout: Layout, style: HouseStyle) -> Bool {
  first = layout.sections[0].name_words()
  match layout.given_section() {
    some(given) => layouts.late_titles_at(given.name_words(), first.size, style) is not none
    none => layouts.late_titles_at(first, 0, style) is not none
  }
}

// Nothing but an exception can tell "Garcia Lopez, Maria" from "John Smith, Treasurer".
fn Reading.has_one_family_name(self, style: HouseStyle) -> Bool {
  before_comma = @layout.sections[0].name_words()
  @layout.given_section() is none
    or not may_be_two_names(before_comma)
    or is_ending_listed(@name, before_comma.size, style)
}

// Reads a lone I or V after the comma as an initial, if any other letter would be one there. So it
// reads "del Rio, V.", but not "John Smith, V" or "del Rio, V, Juan".
fn with_lone_initial(text: Str, style: HouseStyle) -> Reading? {
  after_comma = try text.cut(',').1
  runs = unicode.split_where(after_comma, c => not words.is_letter(c))
  if not runs.any(run => run.char_count() == 1 and vocabulary.suffix(run) is not none) {
    return none
  }

  var layout = try lay_out(text, style)
  at = try layout.sections[1..].find_where(section => {
    section.untitled() is [word, ..] and words.is_lone_letter(word)
  })

  layout.sections[at + 1].sure_names.push(0)
  reading = try Reading.of(layout, style)
  if reading.has_one_family_name(style) { reading } else { none }
}

// In "Smith, John V", the V is an initial, and in "Tran, Thi Vi", the Vi is a given name.
fn mark_given_names(edit layout: Layout) {
  for edit section in layout.sections[1..] {
    if last_given_name_at(section.untitled()) is some(at) { section.sure_names.push(at) }
  }
}

fn last_given_name_at(after_comma: [Text]) -> Int? {
  for at in reverse 1..after_comma.size {
    word = after_comma[at]
    if vocabulary.suffix(word) is none { return none }
    if words.is_lone_letter(word) { return at }
    if words.runs(word).has("Vi") and can_be_name(after_comma[at - 1]) { return at }
  }

  none
}

fn mark_family_senior(edit layout: Layout, titles: Titles) {
  [first, _, ..] = layout.sections else return
  at = (family_senior_at(first.typed, titles) else return) - first.titles.size
  if at >= 0 { layout.sections[0].sure_names.push(at) }
}

// Once it's last, the family name of "Senior, John Paul" would be read as a suffix.
fn would_become_suffix(reading: Reading) -> Bool {
  first = reading.layout.sections[0].name_words()
  at = last_name_at(first)
  words_before = reading.name.given.size + reading.name.family.size - first.size + at
  words_before >= 2 and vocabulary.read_suffix(first[at], words_before)?.generation is not none
}

// Such a family name isn't a suffix, but the V of "Senior V, John Paul" is.
fn suffix_after_family(reading: Reading) -> List<Suffix> {
  if not would_become_suffix(reading) { return [] }
  first = reading.layout.sections[0].name_words()
  layouts.trailing_suffixes(first[last_name_at(first) + 1..], 2)
}

// Mbe is a family name after just one other name, if it's typed so or an exception spells it so.
fn mark_family_mbe(edit layout: Layout, style: HouseStyle) {
  word = layout.sections[0].untitled().get(1) else return
  as_name = vocabulary.as_family_name(word) else return
  var marked = copy layout
  marked.sections[0].sure_names.push(1)
  if word == as_name or is_listed_as(as_name, word, marked, style) { layout = marked }
}

// An exception is for a tidied name, which may have its titles and suffixes in other places.
fn is_listed_as(as_name: Text, word: Text, marked: Layout, style: HouseStyle) -> Bool {
  Reading { name, .. } = Reading.of(marked, style) else return false
  at = name.titles.size + ((name.given + name.family).find(word) else panic("it's read as a name"))
  style.exceptions.covering(spelling.of(name), at, at + 1) is some(exception)
    and words.runs(exception).has(as_name)
}

// True of "John Smith" and "Tom Senior", but not of "van der Berg", "St. John" or "Smith V".
fn may_be_two_names(name_words: [Text]) -> Bool {
  name_words.size > 1
    and not name_words[..last_name_at(name_words)].all(vocabulary.can_precede_family)
}

// A lone I or V is no family name, and is read as a suffix once the given names are in front.
fn last_name_at(name_words: [Text]) -> Int {
  is_suffix = name_words is [.., _, last] and last.size == 1 and vocabulary.suffix(last) is not none
  name_words.size - (if is_suffix { 2 } else { 1 })
}

// Finds a word such as Senior that has to be the family name, since nothing but titles and prefixes
// stand in front of it, as in "de la Senior, Ana" and "Mr and Mrs Senior, OBE".
fn family_senior_at(before_comma: [Text], titles: Titles) -> Int? {
  at = try before_comma.find_where(word => {
    vocabulary.suffix(word) is some(suffix)
      and suffix.is_also_name
      and suffix.generation is not none
  })

  start = before_comma[..at].find_where(word => {
    titles.spelling(word) is none and words.bare(word) is not "and" | "or"
  })

  is_family = before_comma[(start else at)..at].all(word => {
    vocabulary.can_precede_family(word) and not vocabulary.is_also_family_name(word)
  })

  if is_family { at } else { none }
}

// True if one exception covers the last `count` of the given and family names, once they're tidied.
fn is_ending_listed(name: Name, count: Int, style: HouseStyle) -> Bool {
  end = name.titles.size + name.given.size + name.family.size
  style.exceptions.covering(spelling.of(name), end - count, end) is not none
}

// Returns a name's suffixes even if it's unclear, or none if it can't be sorted into parts at all.
// The exceptions only count where they show an initial, as in "Garcia Lopez, V.".
pub fn parse_suffixes(text: Str, style: HouseStyle) -> List<Suffix>? {
  reading =
    try (with_lone_initial(text, style) else read_as_usual(text, style.without_exceptions()))
  suffix_after_family(reading) + reading.name.suffixes
}

// Returns the suffixes that end a text which can't be sorted into parts.
pub fn suffixes_at_end(text: Str, titles: Titles) -> List<Suffix> {
  runs = words.letter_runs(text)
  start = match text.cut(',') {
    (before_comma, some(_)) => {
      family_senior_at(words.letter_runs(before_comma), titles).map(at => at + 1) else 0
    }
    else => 0
  }

  layouts.trailing_suffixes(runs[start..], start)
}

pub fn joins_people(c: Char) -> Bool { c is '&' | '+' | '/' | ';' }

// These belong to couples, addresses and damaged data.
fn is_out_of_place(c: Char) -> Bool {
  joins_people(c) or c is '@' | '=' or (c.is_unsafe_to_print() and not c.is_space())
}

// True of "MS Dhoni" and "Ewing, JR", whose two capitals are read as a title or a generation.
fn may_hide_initials(layout: Layout, titles: Titles) -> Bool {
  layout.sections[0].typed.any(word => is_two_capitals(word) and titles.spelling(word) is not none)
    or has_hidden_initials(layout.sections[1..], titles)
}

fn has_hidden_initials(after_comma: [Section], titles: Titles) -> Bool {
  after_comma.any(section => section.typed.any(word => {
    is_two_capitals(word)
      and (titles.spelling(word) is not none or vocabulary.suffix(word)?.generation is not none)
  }))
}

fn is_two_capitals(word: Str) -> Bool { word.size == 2 and words.is_short_capitals(word) }

// True of "De Silva, M.D." and "Van Dyke, JR". If the name's words are just a family name, what's
// read as a suffix or a title may be its given name. The Al of "Al Green, MD" is taken to be one.
fn may_hide_given_name(layout: Layout, titles: Titles) -> Bool {
  if layout.given_section() is not none { return false }
  name_words = layout.sections[0].name_words()
  after_comma = layout.sections[1..]
  [first, .., last] = name_words else return false
  if after_comma.is_empty() or vocabulary.is_also_given_name(first) { return false }
  if not name_words[..name_words.size - 1].all(vocabulary.can_precede_family) { return false }
  if words.is_mixed_case(last) and has_hidden_initials(after_comma, titles) { return true }

  after_comma.any(section => {
    section.typed.first_where(word => titles.spelling(word) is none) is some(word)
      and vocabulary.suffix(word)?.is_also_name == true
  })
}

// Only its capitals tell the suffix of "Smith, John VI" from a given name, so "TRAN, THI VI" could
// have either.
fn may_be_given_vi(layout: Layout) -> Bool {
  given = layout.given_section() else return false
  word = given.untitled().get(given.name_words().size) else return false
  if words.bare(word) != "vi" { return false }
  chars = (layout.name_words() + [word]).join("").char_list()
  not (chars.any(unicode.is_upper) and chars.any(unicode.is_lower))
}

// "John Smith, FRCS" ends in a degree that isn't in the vocabulary, and not in a given name.
fn may_be_degree(layout: Layout) -> Bool {
  before_comma = layout.sections[0].typed
  given = layout.given_section() else return false
  word = given.name_words()[0]
  if before_comma.size < 2 or vocabulary.is_particle(before_comma[0]) { return false }
  if words.is_lone_letter(word) { return false }
  if vocabulary.suffix(word) is not none { return true }

  letters = word.char_list().filter(words.is_letter)
  letters.size >= 2
    and letters[..2].all(unicode.is_upper)
    and before_comma.any(each => words.has_lowercase(each))
}

// True of "Mr or Mrs Smith", and of "Dr Smith, Mrs Jones", where each side has a title and a name.
fn are_two_people(titles: [Text], name_words: [Text], sections: [Section]) -> Bool {
  // The last word may be a family name, as Miss is, or letters that an exception lists.
  (titles + name_words[..name_words.size - 1]).count(word => vocabulary.is_plain_title(word)) > 1
    or sections.count(
      section => not section.titles.is_empty() and not section.name_words().is_empty()
    ) > 1
}

// A word such as "and" means that this isn't one person, and a suffix that it's in an odd order.
fn can_be_name(word: Str) -> Bool {
  words.has_letters(word)
    and words.bare(word) is not "and" | "the"
    and not words.runs(word).any(run => vocabulary.suffix(run) is some(s) and not s.is_also_name)
}
