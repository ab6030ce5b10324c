// The reasons why a name is unclear. Each check fails with the first that it finds.
import unicode
import ./house_style { HouseStyle }
import ./layouts { Layout, Section }
import ./names { Name }
import ./postnominals
import ./spelling
import ./titles { Titles }
import ./vocabulary
import ./words

// Up to `initials_set_aside`, these keep a text from being read at all. The rest are doubts about a
// name that has been read, so its suffixes are known.
pub type Doubt =
  | no_name                      // "Dr. Jr."
  | odd_character                // "Al & Jo Lee"
  | too_many_commas              // "Smith, John, Mary"
  | odd_word                     // "Mr and Mrs Lee", "John Jr. Smith"
  | degree_after_comma           // "John Smith, FRCS"
  | two_people                   // "Dr Smith, Mrs Jones"
  | parted_pair                  // "Robert Smith (Bob Jr)"
  | title_left_inside            // "Smith, John Rev Dr"
  | initials_set_aside           // "MS Dhoni"
  | family_name_would_be_suffix  // "Senior, John Paul"
  | vi_in_one_case               // "TRAN, THI VI"
  | given_name_set_aside         // "De Silva, M.D."
  | two_names_before_comma       // "John Smith, Treasurer"
  | unknown_letters              // "Helen Price BSc"

pub fn check_text(text: Str) {
  chars = text.char_list()
  if not chars.any(words.is_letter) { fail Doubt.no_name }
  if chars.any(is_out_of_place) { fail Doubt.odd_character }
}

// Checks a layout whose suffixes have been found, along with its titles and its name words.
pub fn check_layout(layout: Layout, titles: [Text], name_words: [Text], style: HouseStyle) {
  if layout.sections[0].name_words().is_empty() { fail Doubt.no_name }
  if layout.sections.count(has_name) > 2 { fail Doubt.too_many_commas }
  if not name_words.all(word => vocabulary.can_be_name(word) or is_sure_name(word, layout)) {
    fail Doubt.odd_word
  }

  if may_have_degree_after_comma(layout) { fail Doubt.degree_after_comma }
  if are_two_people(titles, name_words, layout.sections) { fail Doubt.two_people }
  if parts_a_pair(layout) { fail Doubt.parted_pair }
  if leaves_title_inside(layout, style) { fail Doubt.title_left_inside }
  if layouts.is_only_family_name(name_words) and may_set_initials_aside(layout, style.titles) {
    fail Doubt.initials_set_aside
  }
}

// Checks the name that was read from a layout.
pub fn check_name(name: Name, layout: Layout, style: HouseStyle) {
  if may_have_given_name_after_comma(layout, style.titles) { fail Doubt.given_name_set_aside }
  if not has_one_family_name(name, layout, style) { fail Doubt.two_names_before_comma }
  if postnominals.may_be_in(name, layout.sections, style) { fail Doubt.unknown_letters }
}

// These belong to couples, addresses and damaged data.
fn is_out_of_place(c: Char) -> Bool {
  words.joins_people(c) or c is '@' | '=' or (c.is_unsafe_to_print() and not c.is_space())
}

fn has_name(section: Section) -> Bool { not section.name_words().is_empty() }

fn is_sure_name(word: Str, layout: Layout) -> Bool {
  layout.sections.any(section => section.sure_names.any(at => section.untitled()[at] == word))
}

// "John Smith, FRCS" ends in a degree that isn't in the vocabulary, and not in a given name.
fn may_have_degree_after_comma(layout: Layout) -> Bool {
  given = layout.given_section() else return false
  before_comma = layout.sections[0].typed
  if before_comma.size < 2 or vocabulary.is_particle(before_comma[0]) { return false }

  next = given.name_words()[0]
  if words.is_lone_letter(next) { return false }
  if vocabulary.suffix(next) is not none { return true }

  letters = next.char_list().filter(words.is_letter)
  letters.size >= 2
    and letters[..2].all(unicode.is_upper)
    and before_comma.any(word => words.has_lowercase(word))
}

// True of "Mr or Mrs Smith", and of "Dr Smith, Mrs Jones", where each side has a title and a name.
fn are_two_people(titles: [Text], name_words: [Text], sections: [Section]) -> Bool {
  // The last word may be a family name, as Miss is, or letters that an exception lists.
  (titles + name_words[..name_words.size - 1]).count(word => vocabulary.is_plain_title(word)) > 1
    or sections.count(section => not section.titles.is_empty() and has_name(section)) > 1
}

// A comma, a title or a suffix can part a pair of brackets or quotes.
fn parts_a_pair(layout: Layout) -> Bool {
  layout.sections.any(section => not words.has_whole_pairs(section.name_words().join(" ")))
    and words.has_whole_pairs(layout.text)
}

// Only the last word or brackets are moved, so the Rev of "Smith, John Rev Dr" would be left in.
fn leaves_title_inside(layout: Layout, style: HouseStyle) -> Bool {
  first = layout.sections[0].name_words()
  match layout.given_section() {
    some(given) => layouts.late_titles_at(given.name_words(), first.size, style) is not none
    none => layouts.late_titles_at(first, 0, style) is not none
  }
}

// True of "MS Dhoni" and "Ewing, JR", whose two capitals are read as a title or a generation.
fn may_set_initials_aside(layout: Layout, titles: Titles) -> Bool {
  layout.sections[0].typed.any(word => is_two_capitals(word) and titles.spelling(word) is not none)
    or layout.sections[1..].any(section => has_two_capital_title_or_generation(section, titles))
}

// True of "De Silva, M.D." and "Van Dyke, JR". If the name's words are just a family name, what's
// read as a suffix or a title may be its given name. The Al of "Al Green, MD" is taken to be one.
fn may_have_given_name_after_comma(layout: Layout, titles: Titles) -> Bool {
  if layout.sections.size == 1 or layout.given_section() is not none { return false }
  name_words = layout.sections[0].name_words()
  [first, .., last] = name_words else return false
  if vocabulary.is_also_given_name(first) { return false }
  if not name_words[..name_words.size - 1].all(vocabulary.can_precede_family) { return false }

  layout.sections[1..].any(section => {
    (words.is_mixed_case(last) and has_two_capital_title_or_generation(section, titles))
      or (section.typed.first_where(word => titles.spelling(word) is none) is some(word)
        and vocabulary.suffix(word)?.is_also_name == true)
  })
}

fn has_two_capital_title_or_generation(section: Section, titles: Titles) -> Bool {
  section.typed.any(word => {
    is_two_capitals(word)
      and (titles.spelling(word) is not none or vocabulary.suffix(word)?.generation is not none)
  })
}

fn is_two_capitals(word: Str) -> Bool { word.size == 2 and words.is_short_capitals(word) }

// True of a name that isn't turned around, or has one family name before its comma, as in "van der
// Berg, Anna". Only an exception can tell "Garcia Lopez, Maria" from "John Smith, Treasurer".
pub fn has_one_family_name(name: Name, layout: Layout, style: HouseStyle) -> Bool {
  if layout.given_section() is none { return true }
  before_comma = layout.sections[0]
  before_comma.name_words()[..before_comma.last_name_at()].all(vocabulary.can_precede_family)
    or is_ending_listed(name, before_comma.name_words().size, style)
}

// True if one exception covers the last `count` of the given and family names, once they're tidied.
fn is_ending_listed(name: Name, count: Int, style: HouseStyle) -> Bool {
  end = name.titles.size + name.given.size + name.family.size
  style.exceptions.covering(spelling.of(name), end - count, end) is not none
}
