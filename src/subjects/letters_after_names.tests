// Letters after a name, such as BSc or KC, keep their capitals and their place.
import unicode
import server/scenarios
import /src/drawn_names { Capital, alphabet }
import /src/helpers { style_with }
import /src/house_style { HouseStyle }
import /src/main { expect_output }
import /src/tidying { Outcome, tidied, tidy }
import /src/vocabulary

// Letters after a name are written like KC, FRCS, BSc, EdD, M.Sc., LL.B., Ph. D. or (BSc).
const letter_shapes: List<Text> = [
  "12", "1212", "12c", "1d2", "1harm2", "1.2c.", "11.2.", "1.2hil", "1. 2c.", "1h. 2.", "(12c)",
  "(1d2)", "[12]",
]

// Each of these has the letters, *, after both the given name, <, and the family name, >.
const letter_layouts: List<Text> = [
  "< > *", "< >, *", "< >,*", "< > - *", "< > * (Hons)", "< > * PhD", "< > * Jr.", "< > Jr., *",
  ">, < *", ">, <, *", ">, < *, PhD", "Dr < > *", "Dr.< > *", ">, Mrs < *",
]

type Shape = Int where 0 <= it < letter_shapes.size

fn expect_letters_kept(letters: Str, given: Str, family: Str, style: HouseStyle) {
  for layout in letter_layouts {
    // "Van Morrison, KC" can't be told from "Van Dyke, AJ", which is to be turned around.
    may_be_initials = letters.char_count() <= 3 and letters.char_list().all(unicode.is_upper)
    if given == "Van" and may_be_initials and layout is "< >, *" | "< >,*" | "< > Jr., *" {
      continue
    }

    typed = layout.replace("<", given).replace(">", family).replace("*", letters)
    spelling = tidy(typed, false, style).spelling
    expect spelling.contains(letters)
    (before, _) = spelling.cut_text(letters)
    expect before.lower_ascii().contains(given.lower_ascii()) and before.contains(family)
  }
}

test "letters after a name keep their capitals and stay behind it, listed or not" (
  shape: Shape,
  first: Capital,
  second: Capital,
  is_listed: Bool,
) {
  letters = letter_shapes[shape].replace("1", first.text).replace("2", second.text)
  style = style_with(if is_listed { letters } else { "" })
  for given in ["Helen", "J", "AJ", "Mary Ann", "Al", "Des", "Van", "Junior"] {
    for family in ["Price", "van der Berg", "Smith-Jones", "Lord", "Senior", "Le", "Das"] {
      // After two other words, Junior is a suffix and not a given name.
      if given == "Junior" and family == "van der Berg" { continue }
      expect_letters_kept(letters, given, family, style)
    }
  }
}

test "letters that are also a title or a particle keep their capitals and stay behind the name" {
  given = each("Helen", "Al", "Van")
  family = each("Price", "van der Berg", "Le")
  expect_letters_kept(each("MS", "DO"), given, family, HouseStyle.built_in())
}

test "a name that lacks a space is unclear if letters follow it" {
  typed = each("J.Smith FRCS", "Mr J.R.Smith, M.Sc.")
  expect tidied(typed) == Outcome { spelling: typed, basis: :unclear }
}

test "letters like EdD, or with a space in them, aren't made into a given name" {
  typed = each("Helen Price, EdD", "Helen Price PharmD", "Helen Price, Ph. D.", "Lee, Jo M. Sc.")
  expect tidied(typed) == Outcome { spelling: typed, basis: :unclear }
}

test "letters in quotes, or in brackets with no space before them, keep their capitals" {
  typed = each("Helen Price(KC)", "Price, Helen(BSc)", "Helen Price \"KC\"")
  expect tidied(typed) == Outcome { spelling: typed, basis: :unclear }
}

test "letters after a name are kept whatever marks are around them" {
  letters = each("KC", "FRCS", "BSc", "EdD", "M.Sc.")
  for marks in [
    " (*)", "(*)", "[*]", " \"*\"", " '*'", " “*”", " ‘*’", " «*»", ", \"*\"", " -*", " _*_",
  ] {
    for name in ["Helen Price", "Price, Helen", "Dr J van Dijk", "Lee Jr., Jo Ann"] {
      typed = name + marks.replace("*", letters)
      expect tidied(typed) == Outcome { spelling: typed, basis: :unclear }
    }
  }
}

test "a particle at either end of a name doesn't let its letters be moved" {
  typed = each("Van Morrison, BSc", "Van Morrison, FRCS", "Des Smith, KC", "Price, Helen DA")
  expect tidied(typed) == Outcome { spelling: typed, basis: :unclear }
}

test "any two capitals after a family and a given name stay there, unless they're a title" {
  for letters in alphabet.flat_map(first => alphabet.map(second => first + second)) {
    if vocabulary.title(letters) is not none or vocabulary.suffix(letters) is not none { continue }
    for name in ["Price, Helen", "Price, Helen,", "Helen Price", "Helen Price,"] {
      expect tidied("{name} {letters}").spelling.ends_with(" {letters}")
    }
  }
}

test "a name with letters after it is left as typed" with scenarios {
  typed = """
    id,name,confirmed
    1,Helen Price BSc,
    2,Mr J Smith FRCS,
    3,John Smith XI,
    4,"Price, Helen BSc",
    5,"Helen Price, M.Sc.",
    6,Helen Price MSc PhD,
    7,Helen Price BSc (Hons),
    8,HELEN PRICE BSc,
    9,Helen Price MS,

    """

  expect_output("tidy", typed, typed)
}

test "the report lists a name with letters after it as unclear" with scenarios {
  typed = """
    id,name,confirmed
    1,Helen Price,
    2,Helen Price BSc,
    3,Owen Hart KC,
    4,Mary Ann SMITH,

    """

  expected = """
    Contacts: 4

    Changed spellings: 3
      id  typed            old cleaner      new cleaner
      2   Helen Price BSc  Helen Price Bsc  Helen Price BSc  (unclear)
      3   Owen Hart KC     Owen Hart Kc     Owen Hart KC     (unclear)
      4   Mary Ann SMITH   Mary Ann Smith   Mary Ann SMITH   (unclear)

    Groups that would merge: 0

    Groups that would split: 0

    Unclear names, left as typed: 3
      2  Helen Price BSc
      3  Owen Hart KC
      4  Mary Ann SMITH

    """

  expect_output("report", typed, expected)
}

test "capitals that aren't letters after a name are tidied" with scenarios {
  typed = """
    id,name,confirmed
    1,Helen PRICE,
    2,"PRICE, Helen",
    3,Mr JOHN PAUL SMITH,
    4,JOHN PAUL SMITH Jr.,
    5,Jean de la FONTAINE,
    6,"van der Berg, AJ",
    7,"Smith, John A.B.",
    8,Helen Price PhD,
    9,"GARCIA LOPEZ, MARIA",

    """

  expected = """
    id,name,confirmed
    1,Helen Price,
    2,"Helen Price",
    3,Mr. John Paul Smith,
    4,John Paul Smith Jr.,
    5,Jean de la Fontaine,
    6,"AJ van der Berg",
    7,"John A.B. Smith",
    8,"Helen Price, PhD",
    9,"GARCIA LOPEZ, MARIA",

    """

  expect_output("tidy", typed, expected)
}
