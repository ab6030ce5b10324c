// Reads a person's name, written as "Dr. Anna van der Berg Jr." or "van der Berg Jr., Dr. Anna".
import unicode
import ./house_style { HouseStyle }
import ./names { Name }
import ./postnominals
import ./spelling
import ./titles { Titles }
import ./vocabulary { Suffix }
import ./words

// The text between two commas. Its words are titles, then the name's own, and then suffixes. The
// last section may end with more titles.
pub data Section {
  text: Text,
  name_start: Int,  // These two locate the name's own words, in bytes that aren't spaces.
  name_size: Int,
  late_titles: Set<Text>,
}

data Reading {
  name: Name,
  sections: List<Section>,
  turned: List<Text>,  // If the name was turned around, these words stood before its comma.
  is_doubtful: Bool,   // It could well be read another way.
}

// Returns none if the text isn't plainly one person's name, since a guess could mangle it.
pub fn parse(text: Str, style: HouseStyle) -> Name? {
  reading = try (with_lone_initial(text, style) else find_parts(text, style))
  if reading.is_doubtful or not reading.has_one_family_name(style) { return none }
  if postnominals.may_be_in(reading.name, reading.sections, style) { return none }
  reading.name
}

// Nothing but an exception can tell "Garcia Lopez, Maria" from "John Smith, Treasurer".
fn Reading.has_one_family_name(self, style: HouseStyle) -> Bool {
  not may_be_two_names(@turned) or is_ending_listed(@name, @turned.size, style)
}

// Reads a lone I or V after the comma as an initial, if any other letter would be one there. So it
// reads "del Rio, V.", but not "John Smith, V" or "del Rio, V, Juan".
fn with_lone_initial(text: Str, style: HouseStyle) -> Reading? {
  after_comma = try text.cut(',').1
  runs = unicode.split_where(after_comma, c => not words.is_letter(c))
  if not runs.any(run => run.char_count() == 1 and vocabulary.suffix(run) is not none) {
    return none
  }

  reading = try find_parts(text, style, assumes_initial: true)
  is_first = not reading.turned.is_empty()
    and reading.name.given.first() is some(word)
    and is_lone_letter(word)
  if is_first and reading.has_one_family_name(style) { reading } else { none }
}

fn is_lone_letter(word: Str) -> Bool { unicode.grapheme_count(words.bare(word)) == 1 }

// With `assumes_name`, an MBE that follows just one name is a family name however it's spelled.
// With `assumes_initial`, an initial may follow whatever stands before the comma.
fn find_parts(
  text: Str,
  style: HouseStyle,
  assumes_name: Bool = false,
  assumes_initial: Bool = false,
) -> Reading? {
  if text.char_list().any(is_out_of_place) { return none }
  texts = text.split(',').filter(each => not unicode.trim(each).is_empty())
  var sections = texts.map(section => words.split(section))
  late_titles: List<Text> = match late_titles_at(sections, style) {
    some(at) => sections[sections.size - 1].split_off(at)
    none => []
  }

  not_honor = match honor_after_one_name(sections, style.titles) {
    some(word) if assumes_name or is_spelled_as_name(word, text, style) => some(word)
    else => none
  }

  var titles = List<Text>(), suffixes = List<Suffix>(), as_typed = List<Section>()
  var name_sections = List<List<Text>>(), words_before = 0
  var awaited = Awaited {}, after_given: Text? = none
  for index, section in sections {
    // The first section has to hold a name, as it does in "Lord, Jack".
    found_titles = if index == 0 {
      leading_titles(section[..section.size - 1], style.titles)
    } else {
      titles_after_comma(section, words_before, style.titles)
    }

    rest = section[found_titles.size..]
    is_given_next = awaited.may_begin(rest)
    var found_suffixes = trailing_suffixes(rest, if is_given_next { 1 } else { words_before })
    if index == 0 and not_honor is not none {
      found_suffixes = copy found_suffixes.last_items(rest.size - 2)
    }

    if index == 0
        and sections.size > 1
        and not found_suffixes.is_empty()
        and suffix_like_family(section, style.titles) is some(at) {
      found_suffixes = copy found_suffixes.last_items(section.size - at - 1)
    }

    name_words = rest[..rest.size - found_suffixes.size]
    if index == 0 and name_words.is_empty() { return none }

    titles.append(found_titles)
    suffixes.append(found_suffixes)
    if not name_words.is_empty() {
      name_sections.push(copy name_words)
      if index > 0 { after_given = rest.get(name_words.size) }
      awaited = if index == 0 { awaited_after(name_words, assumes_initial) } else { Awaited {} }
    }

    words_before += rest.size
    as_typed.push(Section {
      text: texts[index],
      name_start: section[..found_titles.size].sum(word => word.size),
      name_size: name_words.sum(word => word.size),
      late_titles: if index == sections.size - 1 { Set.of(late_titles) } else { Set() },
    })
  }

  titles.append(leading_titles(late_titles, style.titles))

  in_order = match name_sections {
    [only] => only
    [family, given] if not may_be_degree(sections[0], given) => given + family
    else => return none
  }

  if not in_order.all(word => can_be_name(word) or word == not_honor) { return none }
  if are_two_people(titles, in_order, as_typed) { return none }

  // A comma, a title or a suffix can part a pair of brackets, as in "Robert Smith (Bob Jr)".
  is_pair_parted = name_sections.any(section => not words.has_whole_pairs(section.join(" ")))
  if is_pair_parted and words.has_whole_pairs(text) { return none }

  // Only the last word or brackets are moved, so the Rev of "Smith, John Rev Dr" would be left in.
  if late_titles_at(name_sections, style) is not none { return none }
  if is_only_family_name(in_order) and may_hide_initials(texts, style.titles) { return none }

  // Once it's last, the family name of "Senior, John Paul" would be read as a suffix. It isn't one,
  // though the V of "Senior V, John Paul" is.
  family_at = in_order.size - name_sections[0].size + last_name_at(name_sections[0])
  would_be_suffix = family_at >= 2
    and vocabulary.read_suffix(in_order[family_at], family_at)?.generation is not none
  if would_be_suffix {
    suffixes = trailing_suffixes(in_order[family_at + 1..], family_at) + suffixes
  }

  name = Name.of(titles, in_order, suffixes, style.exceptions)
  turned: List<Text> = if name_sections is [family, _] { family } else { [] }
  is_doubtful = would_be_suffix
    or (after_given is some(word) and may_be_given_vi(word, in_order))
    or (turned.is_empty() and may_hide_given_name(in_order, texts[1..], style.titles))
  Reading { name, sections: as_typed, turned, is_doubtful }
}

// True of "John Smith" and "Tom Senior", but not of "van der Berg", "St. John" or "Smith V".
fn may_be_two_names(name_words: [Text]) -> Bool {
  name_words.size > 1
    and not name_words[..last_name_at(name_words)].all(vocabulary.can_precede_family)
}

// A lone I or V is no family name, and is read as a suffix once the given names are in front.
fn last_name_at(name_words: [Text]) -> Int {
  is_suffix = name_words is [.., _, last] and last.size == 1 and vocabulary.suffix(last) is not none
  name_words.size - (if is_suffix { 2 } else { 1 })
}

// Finds a word such as Senior that has to be the family name, since nothing but titles and prefixes
// stand in front of it, as in "de la Senior, Ana" and "Mr and Mrs Senior, OBE".
fn suffix_like_family(before_comma: [Text], titles: Titles) -> Int? {
  at = try before_comma.find_where(word => {
    vocabulary.suffix(word) is some(suffix)
      and suffix.is_also_name
      and suffix.generation is not none
  })

  start = before_comma[..at].find_where(word => {
    titles.spelling(word) is none and words.bare(word) is not "and" | "or"
  })

  is_family = before_comma[(start else at)..at].all(word => {
    vocabulary.can_precede_family(word) and not vocabulary.is_also_family_name(word)
  })

  if is_family { at } else { none }
}

// True if one exception covers the last `count` of the given and family names, once they're tidied.
fn is_ending_listed(name: Name, count: Int, style: HouseStyle) -> Bool {
  end = name.titles.size + name.given.size + name.family.size
  style.exceptions.covering(spelling.of(name), end - count, end) is not none
}

// Returns a name's suffixes even if it's unclear, or none if it can't be sorted into parts at all.
// The exceptions only count where they show an initial, as in "Garcia Lopez, V.".
pub fn parse_suffixes(text: Str, style: HouseStyle) -> List<Suffix>? {
  reading = try (with_lone_initial(text, style) else find_parts(text, style.without_exceptions()))
  reading.name.suffixes
}

// Returns the suffixes that end a text which can't be sorted into parts.
pub fn suffixes_at_end(text: Str, titles: Titles) -> List<Suffix> {
  runs = words.letter_runs(text)
  found = trailing_suffixes(runs, 0)
  (before_comma, some(_)) = text.cut(',') else return found
  at = suffix_like_family(words.letter_runs(before_comma), titles) else return found
  copy found.last_items(runs.size - at - 1)
}

pub fn joins_people(c: Char) -> Bool { c is '&' | '+' | '/' | ';' }

// These belong to couples, addresses and damaged data.
fn is_out_of_place(c: Char) -> Bool {
  joins_people(c) or c is '@' | '=' or (c.is_unsafe_to_print() and not c.is_space())
}

fn leading_titles(section: [Text], titles: Titles) -> List<Text> {
  var found = List<Text>()
  for word in section { found.push(titles.spelling(word) else return found) }
  found
}

// A listed title may be a suffix too. It's only the title if a name follows it, as in "Lopez, Sr.
// Maria", or else "John Smith, Sr." could be grouped with his son.
fn titles_after_comma(section: [Text], words_before: Int, titles: Titles) -> List<Text> {
  var found = leading_titles(section, titles)
  at = section[..found.size].find_where(
    word => vocabulary.read_suffix(word, words_before) is not none
  ) else return found
  is_name_next =
    section[found.size..].any(word => { vocabulary.suffix(word) is none or is_lone_letter(word) })

  if not is_name_next { found.truncate(at) }
  found
}

// Returns the position in the last section of the titles that end a name. It finds those of "Helen
// Price (Rev Lady)" and "Price, Helen Mrs", but none in "Mary Ann Lord" or "Mary Miss".
fn late_titles_at(sections: [List<Text>], style: HouseStyle) -> Int? {
  section = try sections.last()
  last = section[section.size - 1]
  bracket_at = if last.trim_suffix(".").ends_with(")") {
    section.find_last_where(word => word.starts_with("("))
  } else {
    none
  }

  at = bracket_at else (section.size - 1)
  late = section[at..]
  if late.any(word => style.titles.spelling(word) is none) { return none }
  if sections.sum(each => each.size) - late.size < 2 { return none }

  // "John Smith (Sr.)" has a suffix, even if Sr. is listed as a title.
  if late.any(word => vocabulary.suffix(word) is not none) { return none }

  // In "Price, Helen, Mrs", it's already read as a title that begins a section.
  if sections.size > 1 and titles_after_comma(section, 2, style.titles).size == section.size {
    return none
  }

  if bracket_at is not none { return at }
  if not vocabulary.can_come_last(last) { return none }

  // An exception such as "Price MS" shows that it belongs where it is.
  if style.exceptions.runs_listed_in(section.join(" ")).has(words.bare(last)) { none } else { at }
}

// `words_before` counts the words in earlier sections, apart from titles.
fn trailing_suffixes(section: [Text], words_before: Int) -> List<Suffix> {
  var suffixes = List<Suffix>()
  for at, word in reverse section {
    // In "Smith, John V", the V is an initial, and in "Tran, Thi Vi", the Vi is a given name.
    if words_before > 0 and at > 0 {
      if is_lone_letter(word) or (words.runs(word).has("Vi") and can_be_name(section[at - 1])) {
        break
      }
    }

    suffixes.push(vocabulary.read_suffix(word, words_before + at) else break)
  }

  suffixes.reversed()
}

// Returns a name's second word, titles aside, if it's an honor that may be a family name.
fn honor_after_one_name(sections: [List<Text>], titles: Titles) -> Text? {
  first = try sections.first()
  word = try first.get(leading_titles(first, titles).size + 1)
  if vocabulary.as_family_name(word) is none { none } else { word }
}

// True of the Mbe of "Paul Mbe", but of the MBE of "PAUL MBE" only if an exception spells it Mbe.
fn is_spelled_as_name(honor: Text, text: Str, style: HouseStyle) -> Bool {
  as_name = vocabulary.as_family_name(honor) else return false
  if honor == as_name { return true }

  // An exception is for a tidied name, which may have its titles and suffixes in other places.
  Reading { name, .. } = find_parts(text, style, assumes_name: true) else return false
  at = name.titles.size + ((name.given + name.family).find(honor) else panic("it's read as a name"))
  style.exceptions.covering(spelling.of(name), at, at + 1) is some(listed)
    and words.runs(listed).has(as_name)
}

// True of "Smith" and "van der Berg", but not of "Van Morrison" or "SMITH".
fn is_only_family_name(name_words: [Text]) -> Bool {
  particles = name_words[..name_words.size - 1]
  particles.all(word => vocabulary.is_particle(word) and word == unicode.lower(word))
    and words.is_mixed_case(name_words[name_words.size - 1])
}

// A family name alone counts as one word, if a given name may follow it. So "Van Dijk, V" and "da
// Silva, Junior" have no suffix.
data Awaited { initial: Bool = false, name: Bool = false }

fn awaited_after(first_words: [Text], assumes_initial: Bool) -> Awaited {
  particles = first_words[..first_words.size - 1]
  initial = particles.all(vocabulary.is_particle)
    and (particles.is_empty() or vocabulary.can_begin_family(particles[0]))
  Awaited { initial: initial or assumes_initial, name: is_only_family_name(first_words) }
}

fn Awaited.may_begin(self, next: [Text]) -> Bool {
  if next is [word, ..] and is_lone_letter(word) { @initial } else { @name }
}

// True of "MS Dhoni" and "Ewing, JR", whose two capitals are read as a title or a generation.
fn may_hide_initials(sections: [Str], titles: Titles) -> Bool {
  words.split(sections[0]).any(word => is_two_capitals(word) and titles.spelling(word) is not none)
    or has_hidden_initials(sections[1..], titles)
}

fn has_hidden_initials(after_comma: [Str], titles: Titles) -> Bool {
  after_comma.any(section => words.split(section).any(word => {
    is_two_capitals(word)
      and (titles.spelling(word) is not none or vocabulary.suffix(word)?.generation is not none)
  }))
}

fn is_two_capitals(word: Str) -> Bool { word.size == 2 and words.is_short_capitals(word) }

// True of "De Silva, M.D." and "Van Dyke, JR". If the name's words are just a family name, what's
// read as a suffix or a title may be its given name. The Al of "Al Green, MD" is taken to be one.
fn may_hide_given_name(name_words: [Text], after_comma: [Str], titles: Titles) -> Bool {
  [first, .., last] = name_words else return false
  if after_comma.is_empty() or vocabulary.is_also_given_name(first) { return false }
  if not name_words[..name_words.size - 1].all(vocabulary.can_precede_family) { return false }
  if words.is_mixed_case(last) and has_hidden_initials(after_comma, titles) { return true }

  after_comma.any(section => {
    words.split(section).first_where(word => titles.spelling(word) is none) is some(word)
      and vocabulary.suffix(word)?.is_also_name == true
  })
}

// Only its capitals tell the suffix of "Smith, John VI" from a given name, so "TRAN, THI VI" could
// have either.
fn may_be_given_vi(word: Text, name_words: [Text]) -> Bool {
  if words.bare(word) != "vi" { return false }
  chars = (name_words + [word]).join("").char_list()
  not (chars.any(unicode.is_upper) and chars.any(unicode.is_lower))
}

// "John Smith, FRCS" ends in a degree that isn't in the vocabulary, and not in a given name.
fn may_be_degree(before_comma: [Text], after_comma: [Text]) -> Bool {
  if before_comma.size < 2 or vocabulary.is_particle(before_comma[0]) { return false }
  if is_lone_letter(after_comma[0]) { return false }
  if vocabulary.suffix(after_comma[0]) is not none { return true }

  letters = after_comma[0].char_list().filter(words.is_letter)
  letters.size >= 2
    and letters[..2].all(unicode.is_upper)
    and before_comma.any(word => words.has_lowercase(word))
}

// True of "Mr or Mrs Smith", and of "Dr Smith, Mrs Jones", where each side has a title and a name.
fn are_two_people(titles: [Text], name_words: [Text], sections: [Section]) -> Bool {
  // The last word may be a family name, as Miss is, or letters that an exception lists.
  (titles + name_words[..name_words.size - 1]).count(word => vocabulary.is_plain_title(word)) > 1
    or sections.count(section => section.name_start > 0 and section.name_size > 0) > 1
}

// A word such as "and" means that this isn't one person, and a suffix that it's in an odd order.
fn can_be_name(word: Str) -> Bool {
  words.has_letters(word)
    and words.bare(word) is not "and" | "the"
    and not words.runs(word).any(run => vocabulary.suffix(run) is some(s) and not s.is_also_name)
}
