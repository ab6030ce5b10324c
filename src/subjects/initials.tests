// Two or three capitals may be initials, a given name, a particle, a title or a suffix.
import unicode
import server/scenarios
import /src/drawn_names { Capital, alphabet }
import /src/main { expect_output }
import /src/tidying { Outcome, tidied, tidy }
import /src/vocabulary

test "three initials keep their capitals" with scenarios {
  typed = """
    id,name,confirmed
    1,Mr ABC Smith,
    2,"Tolkien, JRR",
    3,JRR Tolkien,
    4,ANN Smith,
    5,JOHN Smith,
    6,ANN SMITH,

    """

  expected = """
    id,name,confirmed
    1,Mr. ABC Smith,
    2,"JRR Tolkien",
    3,JRR Tolkien,
    4,ANN Smith,
    5,John Smith,
    6,Ann Smith,

    """

  expect_output("tidy", typed, expected)
}

type Initials = List<Capital> where 1 <= it.size <= 3

test "up to three initials keep their capitals, wherever given names go" (capitals: Initials) {
  initials = unicode.nfc(capitals.map(capital => capital.text).join(""))
  for (typed, expected) in [
    ("* Smith", "* Smith"),
    ("Mr * Smith", "Mr. * Smith"),
    ("John * Smith Jr", "John * Smith Jr."),
    ("Smith, *", "* Smith"),
    ("Smith, Dr * John", "Dr. * John Smith"),
    ("van der Berg, * (Mrs)", "Mrs. * van der Berg"),
  ] {
    expect tidied(typed.replace("*", initials))
      == Outcome { spelling: expected.replace("*", initials), basis: :tidied }
  }
}

test "initials that spell a particle, a title or a suffix aren't turned into one" {
  expect tidied("Mr TE Lawrence").spelling == "Mr. TE Lawrence"
  expect tidied("van Dijk, V").spelling == "V van Dijk"
  expect tidied(each("MS Dhoni", "Dr MR James", "Ewing, JR")).basis is :unclear
}

// Only a word that the vocabulary has as a title or a generation may be given up on.
test "any one or two initials are kept in front of the family name, or else the name is unclear" {
  for initials in alphabet + alphabet.flat_map(first => alphabet.map(second => first + second)) {
    may_give_up = initials.size == 2
      and (vocabulary.title(initials) is not none
        or vocabulary.suffix(initials)?.generation is not none)
    for (layout, expected) in [
      ("* Smith", "* Smith"),
      ("Dr * McCoy", "Dr. * McCoy"),
      ("John * Smith", "John * Smith"),
      ("Smith, *", "* Smith"),
      ("O'Neil, Mrs *", "Mrs. * O'Neil"),
      ("van der Berg, *", "* van der Berg"),
      ("de Silva, * (Dr)", "Dr. * de Silva"),
    ] {
      outcome = tidied(layout.replace("*", initials))
      if may_give_up and outcome.basis is :unclear { continue }
      expect outcome == Outcome { spelling: expected.replace("*", initials), basis: :tidied }
    }
  }
}

test "two capitals that may be initials are unclear at either end" {
  expect tidied(each("MS van Dijk", "van Dijk MS", "van Dijk, MS")).basis is :unclear
}

test "a particle, a title or a suffix that can't well be initials is still read as one" {
  for (typed, expected) in [
    ("MR DE SILVA", "Mr. de Silva"),
    ("HANS VON STRAUß", "Hans von Strauß"),
    ("MRS Smith", "Mrs. Smith"),
    ("MR. Smith", "Mr. Smith"),
    ("DR John Smith, JR", "Dr. John Smith Jr."),
    ("Mr Smith II", "Mr. Smith II"),
    ("Van Morrison, CBE", "Van Morrison, CBE"),
    ("Dr Jan van Dijk MD", "Dr. Jan van Dijk, MD"),
    ("John Green, V", "John Green V"),
    ("del Rio, V, Juan", "Juan del Rio V"),
    ("van Dijk, Jan, V", "Jan van Dijk V"),
  ] {
    expect tidied(typed) == Outcome { spelling: expected, basis: :tidied }
  }
}

test "several particles in capitals aren't taken for initials" {
  expect tidied("Berg, Anna VAN DER").spelling == "Anna van der Berg"
}

test "a run of particles is spelled alike, whatever the case of each part of the name" {
  particles = each("van der", "van den", "de la", "de los", "von der", "van de la")
  for given in ["Anna", "ANNA", "anna"] {
    for family in ["Berg", "BERG", "berg"] {
      for typed in ["{given} * {family}", "{family}, {given} *", "* {family}, {given}"] {
        for written in ["{particles}", unicode.upper(particles)] {
          expect tidied(typed.replace("*", written))
            == Outcome { spelling: "Anna {particles} Berg", basis: :tidied }
        }
      }
    }
  }

  expect tidied("Mr TE {particles} Berg").spelling == "Mr. TE {particles} Berg"
}

test "short capitals are a given name if only Mc or a particle has small letters" with scenarios {
  typed = """
    id,name,confirmed
    4,IAN McDONALD,
    5,"McDONALD, IAN",
    6,JAN van der BERG,
    7,AJ McDonald,
    8,AJ de Vries,

    """

  expected = """
    id,name,confirmed
    4,Ian McDonald,
    5,"Ian McDonald",
    6,Jan van der Berg,
    7,AJ McDonald,
    8,AJ de Vries,

    """

  expect_output("tidy", typed, expected)
}

const apart_prefixes: List<Text> = ["Mc ", "Mac ", "van ", "Van Der ", "de la ", "al-", "LEE-"]
const joined_prefixes: List<Text> = ["Mc", "Mac", "Di", "de", "VanDer", ""]

type ApartPrefix = Int where 0 <= it < apart_prefixes.size
type ApartPrefixes = List<ApartPrefix> where it.size <= 2
type JoinedPrefix = Int where 0 <= it < joined_prefixes.size

test "the small letters of a prefix don't decide whether short capitals are initials" (
  apart: ApartPrefixes,
  joined: JoinedPrefix,
) {
  start = apart.map(at => apart_prefixes[at]).join("") + joined_prefixes[joined]
  for layout in ["< >", ">, <", "Mr < >", "< > (Dr)", "< > Jr.", "< >, PhD"] {
    for (given, rest, expected) in [
      ("IAN", "FOX", "Ian"),
      ("JO", "FOX", "Jo"),
      ("IAN", "Fox", "IAN"),
      ("AJ", "Le", "AJ"),
      ("AJ", "Mack", "AJ"),
    ] {
      outcome = tidied(layout.replace("<", given).replace(">", start + rest))

      // Some of these family names are two words, and can't be turned around.
      if outcome.basis is :tidied { expect outcome.spelling.words().has(expected) }
    }
  }
}

test "small letters in a given name show that short capitals are initials" {
  expect tidied("John AJ McDONALD").spelling == "John AJ McDonald"
}
