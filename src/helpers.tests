// What the tests of several modules share.
import unicode
import ./contacts { Contact }
import ./duplicates
import ./exceptions { Exceptions }
import ./generations
import ./house_style { HouseStyle }
import ./names { Name }
import ./parser
import ./titles { Titles }

// Each argument is the text of that file.
pub fn style_with(exception_lines: Str = "", title_lines: Str = "") -> HouseStyle {
  titles = Titles.parse(title_lines)
  HouseStyle { titles, exceptions: Exceptions.parse(exception_lines, titles) }
}

// Returns none for an unclear name, whatever the doubt.
pub fn clear_name(text: Str, style: HouseStyle = HouseStyle.built_in()) -> Name? {
  parser.parse(text, style) catch _ { return none }
}

// Gives names that match the same label, without tidying them first.
pub fn label_names(spellings: [Text], style: HouseStyle = HouseStyle.built_in()) -> List<Int> {
  duplicates.label(spellings, spellings.map(spelling => generations.of(spelling, style)), style)
}

// Each contact's id is its position, counted from 1.
pub fn contacts_named(typed: [Text], is_confirmed: Bool = false) -> List<Contact> {
  List.filled_by(typed.size, at => Contact { id: "{at + 1}", name: typed[at], is_confirmed })
}

// Returns the text as it's written, in capitals and in small letters.
pub fn in_each_case(text: Str) -> List<Text> { [text, unicode.upper(text), unicode.lower(text)] }

// These titles are read at the end of a name, even without brackets.
pub const short_titles: List<Text> = ["Mr", "Mrs", "Ms", "Mx", "Miss", "Dr", "Prof", "Rev"]
