// A name is only turned around if a single family name stands before its comma.
import unicode
import server/scenarios
import /src/drawn_names { Fragment, FrontWords, Gap, build, front_words, prefix_words }
import /src/helpers { clear_name, in_each_case, style_with }
import /src/main { expect_output }
import /src/tidying { Outcome, tidied, tidy }
import /src/vocabulary

test "a single family name is turned around, and a title or a suffix after a comma is read"
    with scenarios {
  typed = """
    id,name,confirmed
    1,"van der Berg Jr., Anna",
    2,"Okafor - Lind, Tessa",
    3,"Mac Leod, Euan",
    4,"St. John, Mary",
    5,"Mr Smith, John",
    6,"DE LA CRUZ, MARIA",
    7,"HELEN PRICE, PHD",
    8,"Helen Price, Mrs",
    9,"John Smith, Jr",

    """

  expected = """
    id,name,confirmed
    1,"Anna van der Berg Jr.",
    2,"Tessa Okafor-Lind",
    3,"Euan Mac Leod",
    4,"Mary St. John",
    5,"Mr. John Smith",
    6,"Maria de la Cruz",
    7,"Helen Price, PhD",
    8,"Mrs. Helen Price",
    9,"John Smith Jr.",

    """

  expect_output("tidy", typed, expected)
}

test "a name with two words before its comma is left as typed" with scenarios {
  typed = """
    id,name,confirmed
    1,"John Smith, Treasurer",
    2,"John Smith, Mary Smith",
    3,"Helen Price, DipEd",
    4,"Helen Price, B. A.",
    5,"Joao Silva, Filho",
    6,"HELEN PRICE, BSC",
    7,"Minh Le, Treasurer",
    8,"Mr J Smith, Secretary",
    9,"Garcia Lopez, Maria",

    """

  expect_output("tidy", typed, typed)
}

test "the report lists a name with two words before its comma as unclear" with scenarios {
  typed = """
    id,name,confirmed
    1,John Smith,
    2,"John Smith, Treasurer",
    3,Maria Garcia Lopez,
    4,"Garcia Lopez, Maria",

    """

  expected = """
    Contacts: 4

    Changed spellings: 2
      id  typed                  old cleaner           new cleaner
      2   John Smith, Treasurer  Treasurer John Smith  John Smith, Treasurer  (unclear)
      4   Garcia Lopez, Maria    Maria Garcia Lopez    Garcia Lopez, Maria    (unclear)

    Groups that would merge: 0

    Groups that would split: 1
      1.    3  Maria Garcia Lopez
      from  4  Garcia Lopez, Maria

    Unclear names, left as typed: 2
      2  John Smith, Treasurer
      4  Garcia Lopez, Maria

    """

  expect_output("report", typed, expected)
}

test "a name is turned around just when one family name stands before its comma" (
  drawn: FrontWords,
) {
  front = drawn.map(at => front_words[at])
  is_single = front.all(word => prefix_words.has(word))
  for last in ["Lee", "Le", "Marsh - Lind", "John"] {
    before = (front + [last]).join(" ")
    for (layout, in_order) in [
      ("*, Treasurer", "Treasurer *"),
      ("*,Mary Smith", "Mary Smith *"),
      ("Dr * Jr, Filho", "Dr Filho * Jr"),
      ("*, III, Maria, PhD", "Maria * III, PhD"),
      ("*, Maria (Mrs)", "Mrs Maria *"),
    ] {
      usual = layout.replace("*", before)
      for typed in in_each_case(usual) {
        outcome = tidied(typed)
        if is_single {
          expect outcome.basis is :tidied
          expect unicode.lower(outcome.spelling)
            == unicode.lower(tidied(in_order.replace("*", before)).spelling)
        } else {
          expect outcome == Outcome { spelling: typed, basis: :unclear }
        }
      }
    }
  }
}

test "a role is never put in front of a given and a family name, whatever else is with them" (
  first: Fragment,
  rest: List<(Gap, Fragment)>,
) {
  other = build(first, rest)
  for layout in ["* Jo Fox, Treasurer", "Jo * Fox, Treasurer", "Jo Fox *, Treasurer"] {
    spelling = tidied(layout.replace("*", other)).spelling
    expect spelling.cut_text("Treasurer").0.contains("Fox")
  }
}

test "a suffix that may be a name counts as a second word before a comma, unless it's one letter" {
  typed = each("Tom Senior, Treasurer", "Paul Mba, Treasurer", "Smith J, Treasurer", "Jo Vi, Clerk")
  expect tidied(typed) == Outcome { spelling: typed, basis: :unclear }
  expect tidied("Smith I, John").spelling == "John Smith I"
}

test "an exception gives a double family name, or the family name Mbe" with scenarios {
  typed = """
    id,name,confirmed
    1,"GARCIA LOPEZ, MARIA",
    2,"Garcia Lopez, Dr Luis",
    3,"Ruiz Garcia Lopez, Ana",
    4,"Lloyd Webber, Andrew",
    5,PAUL MBE,
    6,Mr Smith MBE,

    """

  expected = """
    id,name,confirmed
    1,"Maria Garcia Lopez",
    2,"Dr. Luis Garcia Lopez",
    3,"Ruiz Garcia Lopez, Ana",
    4,"Lloyd Webber, Andrew",
    5,Paul Mbe,
    6,"Mr. Smith, MBE",

    """

  expect_output("tidy", typed, expected, "Garcia Lopez\nLloyd\nWebber\nPaul Mbe\n")
}

test "a double family name is turned around if one exception covers all of it" {
  style = style_with(
    each(
      "Garcia Lopez",
      "Maria Garcia Lopez",
      "Dr Maria Garcia Lopez Jr",
      "Maria Garcia\nGarcia Lopez",
    )
  )

  for typed in [
    "Garcia Lopez Jr, Dr Maria",
    "DR GARCIA  LOPEZ, MARIA, JR",
    "garcia lopez, maria jr dr.",
  ] {
    expect tidy(typed, false, style)
      == Outcome { spelling: "Dr. Maria Garcia Lopez Jr.", basis: :tidied }
  }
}

test "a double family name is unclear if the exceptions cover part of it, each word, or another's" {
  for (typed, lines) in [
    ("Garcia Lopez, Maria", "Garcia\nLopez"),
    ("Garcia Lopez, Maria", "Maria Garcia\nLopez"),
    ("Garcia Lopez, Luis", "Maria Garcia Lopez"),
    ("Garcia Lopez, Maria", "Ruiz Garcia Lopez\nGarcia Lopez Ruiz"),
    ("Ruiz Garcia Lopez, Ana", "Ruiz Garcia\nGarcia Lopez"),
    ("Ruiz-Garcia Lopez, Ana", "Garcia Lopez"),
    ("Garcia Lopez-Ruiz, Ana", "Garcia Lopez"),
    ("de Garcia Lopez, Ana", "Garcia Lopez"),
    ("John Smith, John Smith Lee", "John Smith Lee"),
    ("Garcia Lopez, FRCS", "Garcia Lopez"),
  ] {
    expect tidy(typed, false, style_with(lines)) == Outcome { spelling: typed, basis: :unclear }
  }
}

test "a family name with particles is read as a plain one is, wherever its title stands" {
  for layout in ["Dr *, ?", "*, Dr ?", "*, ? (Dr)", "*, ?, Dr", "*, ?"] {
    for word in ["Junior", "Vi", "V", "MD", "OBE", "JR", "Jr"] {
      typed = layout.replace("?", word)
      plain = tidied(typed.replace("*", "Dijk"))
      outcome = tidied(typed.replace("*", "van Dijk"))
      expect outcome.basis == plain.basis
      expect unicode.lower(outcome.spelling)
        == unicode.lower(plain.spelling.replace("Dijk", "van Dijk"))
    }
  }
}

test "what may be initials or a given name after a family name of several words is unclear" {
  typed = each(
    "De Silva, M.D.",
    "De Silva, MR",
    "VAN DER BERG, M.D.",
    "Da Silva, Junior",
    "Van Dyke, JR",
    "Van Morrison, MD",
    "Van Morrison, OBE",
  )

  expect tidied(typed) == Outcome { spelling: typed, basis: :unclear }
}

// Titles and suffixes. Most of them may be a given name or initials too.
const after_family_words: List<Text> = [
  "MD", "M.D.", "RN", "MBA", "Mba", "OBE", "Junior", "Senior", "VI", "Vi", "MR", "DR", "MS", "JR",
  "SR", "II", "IV", "Mr", "MRS", "Jr.", "JR.", "III", "PhD",
]

test "a family name of several words is only left with no given name where a plain one is" {
  start = each("De", "Van Der", "Van der", "de La", "Le", "St.", "St", "Mac", "Mc")
  for layout in ["<, *", "Dr <, *", "<, Dr *", "<, * (Dr)", "<, * Jr", "< Jr, *", "<, PhD, *"] {
    for word in after_family_words {
      for at, typed in in_each_case(layout.replace("<", "{start} Fox").replace("*", word)) {
        plain = in_each_case(layout.replace("<", "Fox").replace("*", word))[at]
        usual = clear_name(plain)
        has_no_given = usual?.given == List<Text>()
        name = clear_name(typed) else {
          expect not has_no_given or vocabulary.suffix(word)?.is_also_name == true
          continue
        }

        if has_no_given {
          expect usual?.titles == name.titles and usual?.suffixes == name.suffixes
        } else {
          expect name.given.first()?.lower_ascii() == word.lower_ascii()
        }
      }
    }
  }
}

test "a name that can be read with initials or without a given name isn't merged" with scenarios {
  typed = """
    id,name,confirmed
    1,"De Silva, M.D.",
    2,Mrs De Silva,
    3,"De Silva, MR",
    4,"del Rio, V.",
    5,V. del Rio,

    """

  expected = """
    group,id,name,confirmed
    1,4,V. del Rio,
    1,5,V. del Rio,

    """

  expect_output("duplicates", typed, expected)
}

test "the report lists the names that can be read two ways as unclear" with scenarios {
  typed = """
    id,name,confirmed
    1,"De Silva, M.D.",
    2,"VAN DER BERG, M.D.",
    3,"Da Silva, Junior",
    4,"Van Dyke, JR",
    5,"De Souza, MR",
    6,"Senior, John Paul",
    7,"Junior, Carlos Alberto",
    8,"TRAN, THI VI",

    """

  expected = """
    Contacts: 8

    Changed spellings: 8
      id  typed                   old cleaner            new cleaner
      1   De Silva, M.D.          M.d. De Silva          De Silva, M.D.          (unclear)
      2   VAN DER BERG, M.D.      M.d. Van Der Berg      VAN DER BERG, M.D.      (unclear)
      3   Da Silva, Junior        Junior Da Silva        Da Silva, Junior        (unclear)
      4   Van Dyke, JR            Jr Van Dyke            Van Dyke, JR            (unclear)
      5   De Souza, MR            Mr De Souza            De Souza, MR            (unclear)
      6   Senior, John Paul       John Paul Senior       Senior, John Paul       (unclear)
      7   Junior, Carlos Alberto  Carlos Alberto Junior  Junior, Carlos Alberto  (unclear)
      8   TRAN, THI VI            Thi Vi Tran            TRAN, THI VI            (unclear)

    Groups that would merge: 0

    Groups that would split: 0

    Unclear names, left as typed: 8
      1  De Silva, M.D.
      2  VAN DER BERG, M.D.
      3  Da Silva, Junior
      4  Van Dyke, JR
      5  De Souza, MR
      6  Senior, John Paul
      7  Junior, Carlos Alberto
      8  TRAN, THI VI

    """

  expect_output("report", typed, expected)
}
