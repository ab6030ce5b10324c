// Mbe, Senior, Vi and a lone I or V may each be a name or a suffix.
import unicode
import server/scenarios
import /src/drawn_names { FrontWords, GivenWords, front_words, given_words }
import /src/helpers { in_each_case, style_with }
import /src/house_style { HouseStyle }
import /src/main { expect_output }
import /src/tidying { Outcome, tidied, tidy, tidy_spelling }

test "Mbe is a family name after one other name, if it's typed so" with scenarios {
  typed = """
    id,name,confirmed
    1,Paul Mbe,
    2,Mr Paul Mbe,
    3,Mr Smith MBE,
    4,Helen Price Mbe,
    5,PAUL MBE,

    """

  expected = """
    id,name,confirmed
    1,Paul Mbe,
    2,Mr. Paul Mbe,
    3,"Mr. Smith, MBE",
    4,"Helen Price, MBE",
    5,"Paul, MBE",

    """

  expect_output("tidy", typed, expected)
}

// Each has one other name before *, a family name.
const family_layouts: List<Text> = [
  "< *", "Mr < *", "Rev. Dr. < *", "< * (Mr)", "< * Dr.", "< *, Mrs", "< * Jr", "< * V", "< * MBE",
  "< *, OBE", "< *, Senior", "Dr < *, MD", "< * III, PhD", "< * KC", "< * MS", "< * Ndongo",
  "< *, Treasurer",
]

test "after one other name, Mbe is read as any family name is, if it's typed or listed so" {
  given = each("Paul", "J.", "AJ", "Jean-Luc", "Junior", "Émile")
  for layout in family_layouts {
    ordinary = layout.replace("<", given).replace("*", "Fox")
    expect tidy_spelling(as_mbe(ordinary)) == tidy_spelling(ordinary).map(each => as_mbe(each))

    // These two would be spelled by the exception, or turned around for it.
    if layout is "< * MBE" | "< *, Treasurer" { continue }
    whole_name = tidied(ordinary).spelling.replace(",", "")
    for line in ["Fox", "{given} Fox", "{whole_name}"] {
      for typed in in_each_case(ordinary) + [ordinary.replace("Fox", "FOX")] {
        plain = tidy(typed, false, style_with(line))
        expect tidy(as_mbe(typed), false, style_with(as_mbe(line)))
          == Outcome { ..plain, spelling: as_mbe(plain.spelling) }
      }
    }
  }
}

fn as_mbe(text: Str) -> Text {
  text.replace("Fox", "Mbe").replace("FOX", "MBE").replace("fox", "mbe")
}

test "Mbe is read as any honor is, unless it follows one name and is typed or listed as a name" {
  style = style_with("Peter Mbe\nDr Paul Mbe")
  for typed in [
    "PAUL MBE", "paul mbe", "Paul MBE", "Mr Smith MBE", "Smith MBE, John", "Helen Price Mbe",
    "Price, Helen Mbe", "Helen Price, Mbe", "Mr Smith, Mbe", "J. P. Mbe", "Smith Jr Mbe", "Mr Mbe",
    "Mbe, Paul", "Paul MBE Smith", "Paul Mbe-Smith",
  ] {
    other =
      tidy(typed.replace("MBE", "CBE").replace("Mbe", "Cbe").replace("mbe", "cbe"), false, style)
    expect tidy(typed, false, style)
      == Outcome { ..other, spelling: other.spelling.replace("CBE", "MBE").replace("Cbe", "Mbe") }
  }
}

test "the family name Senior isn't a suffix" with scenarios {
  typed = """
    id,name,confirmed
    6,"Senior, John Paul",
    7,John Paul Sr.,
    8,"Senior, Tom A.",
    9,"Senior, Tom A. Jr.",
    10,"Senior, John",
    11,John Senior,

    """

  expected = """
    group,id,name,confirmed
    1,8,"Senior, Tom A.",
    1,9,"Senior, Tom A. Jr.",
    2,10,John Senior,
    2,11,John Senior,

    """

  expect_output("duplicates", typed, expected, decided: "decision,id_1,id_2\nsame,8,9\n")
}

test "a family name that may be a suffix is turned around just when it would stay a family name" {
  family = each("Senior", "Junior", "Vi")
  style = style_with("Hill {family}")
  for (layout, expected) in [("*, Jo", "Jo *"), ("*, Dr J.A. Jr", "Dr. J.A. * Jr.")] {
    for typed in in_each_case(layout.replace("*", family)) {
      expect tidy(typed, false, style)
        == Outcome { spelling: expected.replace("*", family), basis: :tidied }
    }
  }

  for layout in [
    "*, Jo Ann", "*, J. A., PhD", "*, Jo van", "de *, Jo", "de la *, Jo", "Hill *, Jo",
  ] {
    for typed in in_each_case(layout.replace("*", family)) {
      expect tidy(typed, false, style) == Outcome { spelling: typed, basis: :unclear }
    }
  }
}

test "Vi after a comma and a given name is a given name" with scenarios {
  typed = """
    id,name,confirmed
    1,"Tran, Thi Vi",
    2,"Price, Mary Vi",
    3,"Smith, John VI",

    """

  expected = """
    id,name,confirmed
    1,"Thi Vi Tran",
    2,"Mary Vi Price",
    3,"John Smith VI",

    """

  expect_output("tidy", typed, expected)
}

test "after a comma and a given name, Vi is read as any given name is" (drawn: GivenWords) {
  given = drawn.map(at => given_words[at]).join(" ")
  for family in ["Tran", "TRAN", "van der Berg", "De Silva", "St. John"] {
    for layout in [
      "<, > *", "<, > * *", "<, > (*)", "<, > * Jr", "<, > *, PhD", "<, > * (Mrs)", "<, Dr > *",
      "< III, > *",
    ] {
      usual = layout.replace("<", family).replace(">", given)
      typed = usual.replace("*", "Vi")
      plain = tidied(usual.replace("*", "Zo"))
      expect tidied(typed) == Outcome { ..plain, spelling: plain.spelling.replace("Zo", "Vi") }

      // In one case, it can't be told from the suffix.
      for cased in [unicode.upper(typed), unicode.lower(typed)] {
        expect tidied(cased) == Outcome { spelling: cased, basis: :unclear }
      }
    }
  }
}

test "Vi is the suffix if it's in capitals among small letters, or doesn't follow a given name" {
  expect tidied(each("Lee, Jo VI", "LEE, Jo VI", "LEE, JO, VI", "JO LEE VI")).spelling
    == "Jo Lee VI"
  expect tidied(each("Lee, Jo, Vi", "Jo Lee, Vi")).spelling == "Jo Lee Vi"
}

test "a title's small letters don't show whether VI is a suffix or a given name" {
  expect tidied(each("TRAN, Mrs THI VI", "TRAN, THI VI (Mrs)")).basis is :unclear
}

test "a lone I or V is an initial after a family name of several words" with scenarios {
  typed = """
    id,name,confirmed
    1,"del Rio, V.",
    2,"di Marco, I.",
    3,"St. John, V.",
    4,"Mac Leod, I.",
    5,"Garcia Lopez, V.",
    6,"de Silva, M.D.",
    7,"Van Dyke, Jr.",
    8,"AL GREEN, MD",
    9,"JOHN SMITH, MD",

    """

  expected = """
    id,name,confirmed
    1,"V. del Rio",
    2,"I. di Marco",
    3,"V. St. John",
    4,"I. Mac Leod",
    5,"V. Garcia Lopez",
    6,"M.D. de Silva",
    7,"Van Dyke Jr.",
    8,"Al Green, MD",
    9,"John Smith, MD",

    """

  expect_output("tidy", typed, expected, "Garcia Lopez\nJohn Smith\n")
}

test "a lone I or V after the comma is an initial wherever another letter is" (drawn: FrontWords) {
  family = (drawn.map(at => front_words[at]) + ["Lee"]).join(" ")
  for style in [HouseStyle.built_in(), style_with(family)] {
    for layout in [
      "<, *", "<, *.", "<, * Jo", "<, *. B.", "Dr <, *", "<, Dr *", "<, *. (Dr)", "<, * Jr",
      "< Jr, *.", "<, III, *", "<, *., PhD",
    ] {
      // No other word has a Q.
      for typed in in_each_case(layout.replace("<", family).replace("*", "Q")) {
        plain = tidy(typed, false, style)
        if plain.basis is :unclear { continue }
        for (capital, small) in [("I", "i"), ("V", "v")] {
          expect tidy(typed.replace("Q", capital).replace("q", small), false, style)
            == Outcome { ..plain, spelling: plain.spelling.replace("Q", capital) }
        }
      }
    }
  }
}
