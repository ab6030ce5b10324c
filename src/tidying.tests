// The rules that hold of every name. Those for particular kinds of name are tried in subjects/.
import unicode
import ./drawn_names { Fragment, Gap, ListableTitle, build, listable_titles, title_layouts }
import ./helpers { in_each_case, style_with }
import ./words

pub fn office_style() -> HouseStyle {
  style_with("ffrench\nMacLeod\nVan Dyke\nNaosuke Ii\nKi-moon")
}

pub fn tidied(typed: Str) -> Outcome { tidy(typed, false, office_style()) }

// A name that's unclear keeps its typed spelling, so only the fact that it's unclear can match.
pub fn tidy_spelling(typed: Str) -> Text? {
  outcome = tidied(typed)
  if outcome.basis is :tidied { outcome.spelling } else { none }
}

test "the rules and the exceptions are both applied" {
  expect tidied("MACLEOD JR, DR IAN") == Outcome { spelling: "Dr. Ian MacLeod Jr.", basis: :tidied }
  expect tidied("NAOSUKE II").spelling == "Naosuke Ii"
  expect tidied("smith v, john").spelling == "John Smith V"
}

// A cleaner that gave up on everything would keep the rules above.
test "an ordinary name is tidied, in any case and either order" {
  title = each("", "Dr. ")
  given = each("Ann", "Jean-Luc", "J. Émile")
  family = each("Lee", "van der Berg", "O'Neil-McCoy", "MacLeod")
  suffix = each("", " Jr.", " IV", " Sr., PhD")
  usual = "{title}{given} {family}{suffix}"
  typed = each(usual, "{family}, {title}{given}{suffix}", "{family}{suffix}, {title}{given}")
  for cased in in_each_case(typed) {
    expect tidied(cased) == Outcome { spelling: usual, basis: :tidied }
  }
}

test "an exception can be a whole name with its title" {
  style = style_with("Mr Piers ffolkes")
  expect tidy("Mr Piers ffolkes", false, style).spelling == "Mr. Piers ffolkes"
}

test "a listed name keeps its capitals, whatever punctuation tidying gives the rest of it" {
  (title, tidy_title) =
    each(("", ""), ("Dr ", "Dr. "), ("Rev. Mrs ", "Rev. Mrs. "), ("Sir ", "Sir "))
  for name in ["bell hooks", "Ian MacLeod", "J ffrench"] {
    for (suffix, tidy_suffix) in [
      ("", ""),
      (" Jr", " Jr."),
      (" PhD", ", PhD"),
      (" Sr PhD OBE", " Sr., PhD, OBE"),
      (" III Esq", " III, Esq."),
    ] {
      line = "{title}{name}{suffix}"
      expected = "{tidy_title}{name}{tidy_suffix}"
      for typed in [line, unicode.upper(line), expected] {
        expect tidy(typed, false, style_with(line))
          == Outcome { spelling: expected, basis: :tidied }
      }
    }
  }
}

test "a confirmed spelling is kept, whatever the rules and exceptions say" {
  typed = each("bell hooks", " Ian  Macleod ", "Lee, jo", "Jose\u{301}", "")
  expect tidy(typed, true, office_style()) == Outcome { spelling: typed, basis: :confirmed }
}

test "a name that can't be read, or would read differently once tidied, is left as typed" {
  typed = each("mr and mrs lee", "Smith V Jr., John", "M.D., John Paul", "Jo Lee Prof Dr", "")
  expect tidied(typed) == Outcome { spelling: typed, basis: :unclear }
}

// İ has two small forms, i and an i with a second dot. The old cleaner writes the second.
fn sorted_letters(text: Str) -> List<Char> {
  small = unicode.nfd(text.replace("İ", "i")).char_list().map(c => words.caseless("{c}")).join("")
  small.replace("i\u{307}", "i").char_list().filter(words.is_letter).sorted()
}

// `tidy` hides a spelling that loses a letter by calling the name unclear, so look before it does.
fn expect_no_letter_lost(typed: Str, style: HouseStyle) {
  spelling = respell(typed, style) else return
  expect sorted_letters(spelling) == sorted_letters(typed)
  expect letters.are_kept(typed, spelling)
}

test "tidying keeps every letter, and doing it again changes nothing" (
  first: Fragment,
  rest: List<(Gap, Fragment)>,
) {
  typed = build(first, rest)
  once = tidied(typed).spelling
  expect sorted_letters(once) == sorted_letters(typed)
  expect tidied(once).spelling == once
  expect_no_letter_lost(typed, office_style())
}

test "tidying any text keeps every letter, and doing it again changes nothing" (typed: Text) {
  once = tidied(typed).spelling
  expect sorted_letters(once) == sorted_letters(typed)
  expect tidied(once).spelling == once
  expect_no_letter_lost(typed, office_style())
}

test "whatever title is listed, no letter is lost, and tidying again changes nothing" (
  first: Fragment,
  rest: List<(Gap, Fragment)>,
  drawn: ListableTitle,
) {
  title = listable_titles[drawn]
  style = style_with(title_lines: title)
  for layout in title_layouts {
    typed = layout.replace("*", title).replace("<", build(first, rest))
    once = tidy(typed, false, style).spelling
    expect tidy(once, false, style).spelling == once
    expect_no_letter_lost(typed, style)
  }
}

test "an i with a second dot keeps it" {
  dots = each("\u{307}", "\u{307}\u{307}")
  expect tidied("i{dots}nan") == Outcome { spelling: "I{dots}nan", basis: :tidied }
  expect_no_letter_lost("i{dots}nan", HouseStyle.built_in())
}

test "no letter that has a case is lost, at the start of a word or inside it" {
  for code in u32(0)..0x2_0000 {
    c = Char.of(code) else continue
    if unicode.upper_char(c) == c and unicode.lower_char(c) == c { continue }
    typed = "{c}a{c} Mc{c}{c}"
    expect respell(typed, HouseStyle.built_in()) is some(spelling)
      and letters.are_kept(typed, spelling)
  }
}
