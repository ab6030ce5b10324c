// Cuts a typed name at its commas, and sorts the words into titles, suffixes and the name's own.
import unicode
import ./house_style { HouseStyle }
import ./titles { Titles }
import ./vocabulary { Suffix }
import ./words

// The text between two commas. Its words are titles, then the name's own, and then suffixes. The
// last section may end with more titles. Titles and suffixes are also held in their tidy spellings.
pub data Section {
  text: Str,
  typed: List<Text>,
  titles: List<Text> = [],
  suffixes: List<Suffix> = [],
  late_titles: List<Text> = [],
  sure_names: List<Int> = [],  // the positions in `untitled()` of names that look like suffixes
}

pub fn Section.untitled(self) -> [Text] { @typed[@titles.size..@typed.size - @late_titles.size] }

pub fn Section.name_words(self) -> [Text] {
  @typed[@titles.size..@typed.size - @late_titles.size - @suffixes.size]
}

// Returns the position among the name words of the one that ends a family name. A lone I or V
// doesn't, and is read as a suffix once the given names are in front.
pub fn Section.last_name_at(self) -> Int {
  own = @name_words()
  is_suffix = own is [.., _, last] and last.size == 1 and vocabulary.suffix(last) is not none
  own.size - (if is_suffix { 2 } else { 1 })
}

pub data Layout { text: Str, sections: List<Section> }

// Finds the titles of a text that has some letters. The suffixes are left for `find_suffixes`, so
// that the sure names can be marked first.
pub fn Layout.of(text: Str, style: HouseStyle) -> Layout {
  from text

  var sections = text.split(',')
    .filter(each => not unicode.trim(each).is_empty())
    .map(each => Section { text: each, typed: words.split(each) })

  earlier_words = sections[..sections.size - 1].sum(section => section.typed.size)
  edit last = sections[sections.size - 1]
  if late_titles_at(last.typed, earlier_words, style) is some(at) {
    last.late_titles = leading_titles(last.typed[at..], style.titles)
  }

  var words_before = 0
  for index, edit section in sections {
    // The first section has to hold a name, as it does in "Lord, Jack".
    untitled = section.untitled()
    section.titles = if index == 0 {
      leading_titles(untitled[..untitled.size - 1], style.titles)
    } else {
      titles_after_comma(untitled, words_before, style.titles)
    }

    words_before += section.untitled().size
  }

  Layout { text, sections }
}

// Finds the suffixes that end each section, after its sure names.
pub fn Layout.find_suffixes(edit self) {
  var words_before = 0, awaited = Awaited {}
  for index, edit section in @sections {
    start = section.sure_names.max().map(at => at + 1) else 0
    counted = if awaited.may_begin(section.untitled()) { 1 } else { words_before }
    section.suffixes = trailing_suffixes(section.untitled()[start..], counted + start)
    words_before += section.untitled().size
    if section.name_words().is_empty() { continue }
    awaited = if index == 0 { awaited_after(section.name_words()) } else { Awaited {} }
  }
}

pub fn Layout.titles(self) -> List<Text> {
  @sections.flat_map(section => section.titles + section.late_titles)
}

pub fn Layout.suffixes(self) -> List<Suffix> { @sections.flat_map(section => section.suffixes) }

// Returns the first section after a comma that has any of the name's own words. If there is one,
// the name is turned around, and these are its given names.
pub fn Layout.given_section(self) -> read Section? {
  @sections[1..].first_where(section => not section.name_words().is_empty())
}

// Returns the name's own words, in their tidy order.
pub fn Layout.name_words(self) -> List<Text> {
  first = @sections[0].name_words()
  if @given_section() is some(given) { given.name_words() + first } else { copy first }
}

fn leading_titles(section: [Text], titles: Titles) -> List<Text> {
  var found = List<Text>()
  for word in section { found.push(titles.spelling(word) else return found) }
  found
}

// A listed title may be a suffix too. It's only the title if a name follows it, as in "Lopez, Sr.
// Maria", or else "John Smith, Sr." could be grouped with his son.
fn titles_after_comma(section: [Text], words_before: Int, titles: Titles) -> List<Text> {
  var found = leading_titles(section, titles)
  at = section[..found.size].find_where(
    word => vocabulary.read_suffix(word, words_before) is not none
  ) else return found
  is_name_next = section[found.size..].any(word => {
    vocabulary.suffix(word) is none or words.is_lone_letter(word)
  })

  if not is_name_next { found.truncate(at) }
  found
}

// Returns the position in the last section of the titles that end a name. It finds those of "Helen
// Price (Rev Lady)" and "Price, Helen Mrs", but none in "Mary Ann Lord" or "Mary Miss".
// `earlier_words` counts the words of the other sections.
pub fn late_titles_at(section: [Text], earlier_words: Int, style: HouseStyle) -> Int? {
  last = section[section.size - 1]
  bracket_at = if last.trim_suffix(".").ends_with(")") {
    section.find_last_where(word => word.starts_with("("))
  } else {
    none
  }

  at = bracket_at else (section.size - 1)
  late = section[at..]
  if late.any(word => style.titles.spelling(word) is none) { return none }
  if earlier_words + at < 2 { return none }

  // "John Smith (Sr.)" has a suffix, even if Sr. is listed as a title.
  if late.any(word => vocabulary.suffix(word) is not none) { return none }

  // In "Price, Helen, Mrs", it's already read as a title that begins a section.
  if earlier_words > 0 and titles_after_comma(section, 2, style.titles).size == section.size {
    return none
  }

  if bracket_at is not none { return at }
  if not vocabulary.can_come_last(last) { return none }

  // An exception such as "Price MS" shows that it belongs where it is.
  if style.exceptions.runs_listed_in(section.join(" ")).has(words.bare(last)) { none } else { at }
}

// `words_before` counts the words in front of these, apart from titles.
pub fn trailing_suffixes(section: [Text], words_before: Int) -> List<Suffix> {
  var suffixes = List<Suffix>()
  for at, word in reverse section {
    suffixes.push(vocabulary.read_suffix(word, words_before + at) else break)
  }

  suffixes.reversed()
}

// True of "Smith" and "van der Berg", but not of "Van Morrison" or "SMITH".
pub fn is_only_family_name(name_words: [Text]) -> Bool {
  particles = name_words[..name_words.size - 1]
  particles.all(word => vocabulary.is_particle(word) and word == unicode.lower(word))
    and words.is_mixed_case(name_words[name_words.size - 1])
}

// A family name alone counts as one word, if a given name may follow it. So "Van Dijk, V" and "da
// Silva, Junior" have no suffix.
data Awaited { initial: Bool = false, name: Bool = false }

fn awaited_after(first_words: [Text]) -> Awaited {
  particles = first_words[..first_words.size - 1]
  initial = particles.all(vocabulary.is_particle)
    and (particles.is_empty() or vocabulary.can_begin_family(particles[0]))
  Awaited { initial, name: is_only_family_name(first_words) }
}

fn Awaited.may_begin(self, next: [Text]) -> Bool {
  if next is [word, ..] and words.is_lone_letter(word) { @initial } else { @name }
}
