// Letters after a name that are listed as exceptions, in tidying, grouping and `possible`.
import unicode
import server/scenarios
import /src/drawn_names { Capital }
import /src/helpers { style_with }
import /src/main { expect_output }
import /src/tidying { Outcome, tidied, tidy }

test "letters that are listed as an exception get its spelling" with scenarios {
  typed = """
    id,name,confirmed
    1,HELEN PRICE BSC,
    2,Helen Price BSc,
    3,Helen Price KC,

    """

  expected = """
    id,name,confirmed
    1,Helen Price BSc,
    2,Helen Price BSc,
    3,Helen Price KC,

    """

  expect_output("tidy", typed, expected, "BSc\n")
}

test "initials are kept in front of letters that are listed" with scenarios {
  typed = "id,name,confirmed\n9,AJ Price KC,\n"
  expect_output("tidy", typed, typed, "KC\n")
}

test "listed letters after a name don't change how the name is spelled" (
  first: Capital,
  second: Capital,
) {
  for shape in ["12", "1212", "12c", "1d2", "(12)", "1.2.", "12 1d2"] {
    letters = unicode.nfc(shape.replace("1", first.text).replace("2", second.text))
    style = style_with(letters.replace(" ", "\n"))
    for given in ["AJ", "ANN", "Mr TE", "John AJ", "Helen"] {
      for family in ["Price", "PRICE", "McDonald", "McDONALD", "van Dijk", "van DIJK", "Le"] {
        plain = tidy("{given} {family}", false, style)
        if plain.basis is :unclear { continue }
        for typed in [letters, unicode.upper(letters)] {
          outcome = tidy("{given} {family} {typed}", false, style)
          expect outcome == Outcome { ..plain, spelling: "{plain.spelling} {letters}" }
        }
      }
    }
  }
}

test "a listed family name isn't taken for letters in telling initials from a name" {
  expect tidy("John AJ O'Neil", false, style_with("O'Neil")).spelling == "John AJ O'Neil"
  expect tidied("ANN Marie MACLEOD").spelling == "Ann Marie MacLeod"
}

test "listed letters count in grouping" with scenarios {
  typed = """
    id,name,confirmed
    1,Alan Price KC,
    2,Alan Price,
    3,ALAN PRICE KC,
    4,Alan Jones KC,
    5,Alan Jones,

    """

  expected = """
    group,id,name,confirmed
    1,1,Alan Price KC,
    1,3,Alan Price KC,
    2,4,Alan Jones KC,
    2,5,Alan Jones,

    """

  expect_output("duplicates", typed, expected, "KC\n", decided: "decision,id_1,id_2\nsame,4,5\n")
}

test "possible doesn't take listed letters for the family name" with scenarios {
  typed = """
    id,name,confirmed
    1,Alan Price KC,
    2,Alan Jones KC,
    3,Alan Price,
    4,A. Jones,
    5,Helen Hart BSc,
    6,H. Lee BSc,

    """

  expected = """
    decision,id_1,id_2,name_1,name_2,confirmed_1,confirmed_2
    ,1,3,Alan Price KC,Alan Price,,
    ,2,4,Alan Jones KC,A. Jones,,

    """

  expect_output("possible", typed, expected, "KC\nBSc\n")
}

test "possible leaves out several listed letters, even after a family name with particles"
    with scenarios {
  typed = """
    id,name,confirmed
    1,Anna van Dijk BSc,
    2,Dr A. Vandijk,
    3,Mr J Smith BSc FRCS,
    4,"SMITH, JOHN",
    5,JOHN SMITH KC,
    6,Mr J Jones FRCS,

    """

  expected = """
    decision,id_1,id_2,name_1,name_2,confirmed_1,confirmed_2
    ,1,2,Anna van Dijk BSc,Dr. A. Vandijk,,
    ,3,4,Mr. J Smith BSc FRCS,John Smith,,
    ,3,5,Mr. J Smith BSc FRCS,John Smith KC,,
    ,4,5,John Smith,John Smith KC,,

    """

  expect_output("possible", typed, expected, "KC\nBSc\nFRCS\n")
}

test "initials before listed letters are alike as they are without them" with scenarios {
  typed = """
    id,name,confirmed
    1,AJ Price KC,
    2,Alan Price,
    3,ANN PRICE KC,
    4,Ann B. Price,
    5,Alan Hart KC,

    """

  expected = """
    decision,id_1,id_2,name_1,name_2,confirmed_1,confirmed_2
    ,1,2,AJ Price KC,Alan Price,,
    ,1,3,AJ Price KC,Ann Price KC,,
    ,1,4,AJ Price KC,Ann B. Price,,
    ,3,4,Ann Price KC,Ann B. Price,,

    """

  expect_output("possible", typed, expected, "KC\n")
}

test "possible leaves out decided pairs and different suffixes, whatever letters they have"
    with scenarios {
  typed = """
    id,name,confirmed
    1,alan price kc,yes
    2,Alan Price,
    3,A. Price,
    4,Owen Hart KC Jr.,
    5,Owen Hart Sr.,
    6,O. Hart,

    """

  expected = """
    decision,id_1,id_2,name_1,name_2,confirmed_1,confirmed_2
    ,1,2,alan price kc,Alan Price,yes,
    ,2,3,Alan Price,A. Price,,
    ,4,6,Owen Hart KC Jr.,O. Hart,,
    ,5,6,Owen Hart Sr.,O. Hart,,

    """

  expect_output("possible", typed, expected, "KC\n", decided: "decision,id_1,id_2\ndifferent,1,3\n")
}

test "possible doesn't set aside letters that aren't listed, or a listed family name"
    with scenarios {
  typed = """
    id,name,confirmed
    1,Helen Price BSc,
    2,Helen Price,
    3,Helen Hart BSc,
    4,John Ian MacLeod,
    5,J. MacLeod,
    6,John Ian,

    """

  expected = """
    decision,id_1,id_2,name_1,name_2,confirmed_1,confirmed_2
    ,4,5,John Ian MacLeod,J. MacLeod,,

    """

  expect_output("possible", typed, expected, "KC\nMacLeod\n")
}

test "possible doesn't pair a name with listed letters with an unclear one, or another generation"
    with scenarios {
  typed = """
    id,name,confirmed
    1,Mary Ann Smith KC,
    2,Mary Ann SMITH,
    3,John Hart Senior KC,
    4,John Hart Jr.,
    5,John Hart Sr.,

    """

  expected = """
    decision,id_1,id_2,name_1,name_2,confirmed_1,confirmed_2
    ,3,5,John Hart Senior KC,John Hart Sr.,,

    """

  expect_output("possible", typed, expected, "KC\n")
}
