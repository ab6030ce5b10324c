// A title that's typed last, or in brackets, is read as it would be at the front.
import server/scenarios
import /src/drawn_names { Fragment, Gap, GivenWords, build, given_words }
import /src/generations
import /src/helpers { in_each_case, short_titles, style_with }
import /src/main { expect_output }
import /src/tidying { Outcome, tidied, tidy, tidy_spelling }
import /src/vocabulary
import /src/words

test "a title that's typed last goes to the front" with scenarios {
  typed = """
    id,name,confirmed
    1,"Price, Helen (Mrs)",
    2,"Price, Helen Mrs",
    3,Helen Price (Mrs),
    4,"SMITH, JOHN MR.",
    5,"Lee, Jo (Lady)",
    6,"Smith, John Jr. (Dr)",
    7,Mary Ann Lord,
    8,"Price, Helen (Mrs)",yes

    """

  expected = """
    id,name,confirmed
    1,"Mrs. Helen Price",
    2,"Mrs. Helen Price",
    3,Mrs. Helen Price,
    4,"Mr. John Smith",
    5,"Lady Jo Lee",
    6,"Dr. John Smith Jr.",
    7,Mary Ann Lord,
    8,"Price, Helen (Mrs)",yes

    """

  expect_output("tidy", typed, expected)
}

test "a late title with a period goes to the front, even after initials" with scenarios {
  typed = """
    id,name,confirmed
    1,"Smith, J. A. Mrs.",
    2,"Smith, John A. Dr.",
    3,"De Silva, J. Mrs.",
    4,"van der Berg, John B. Prof.",
    5,"smith, john b. rev.",
    6,"Helen Price, M. Sc.",

    """

  expected = """
    id,name,confirmed
    1,"Mrs. J. A. Smith",
    2,"Dr. John A. Smith",
    3,"Mrs. J. De Silva",
    4,"Prof. John B. van der Berg",
    5,"Rev. John B. Smith",
    6,"Helen Price, M. Sc.",

    """

  expect_output("tidy", typed, expected)
}

test "a title that's read at the end of any name gives the spelling that it would at the front" (
  first: Fragment,
  rest: List<(Gap, Fragment)>,
) {
  // Several titles keep their typed order, so only a name's one title can be moved.
  name = build(first, rest)
  if words.runs(name).any(run => vocabulary.title(run) is not none) { return }

  // After just one word, it isn't read as a title.
  at_end = tidied("{name} (Prof)")
  at_front = tidied("Prof {name}")
  if at_front.basis is :tidied and at_end.basis is :tidied and words.split(name).size > 1 {
    expect at_end == at_front
  } else if at_end.spelling.starts_with("Prof.") {
    // The front is then that of the given names, as in "Smith, Dr AJ".
    (family, some(given)) = name.cut(',') else panic("only a name that's turned around has two")
    expect at_end == tidied("{family}, Prof{given}")
  }
}

// This is the exception that NOTES.md gives to its rule on late titles. After "Dr Smith,", capitals
// may be a degree.
test "before a family name and initials, a title makes the name unclear" {
  for (family, initials) in [("Smith", "AJ"), ("van Dijk", "AJ")] {
    expected = Outcome { spelling: "Dr. {initials} {family}", basis: :tidied }
    expect tidied("{family}, {initials} (Dr)") == expected
    expect tidied("{family}, Dr {initials}") == expected
    expect tidied("Dr {family}, {initials}").basis is :unclear
  }
}

type ShortTitle = Int where 0 <= it < short_titles.size

test "a name is tidied alike with its title at either end, with or without a period" (
  drawn_title: ShortTitle,
  drawn: GivenWords,
) {
  title = short_titles[drawn_title]
  given = drawn.map(at => given_words[at]).join(" ")
  for family in ["Smith", "De Silva", "van der Berg", "St. John"] {
    for (start, rest) in [
      ("", "{given} {family}"),
      ("{family}, ", "{given}"),
      ("{family}, ", "{given} Jr."),
    ] {
      at_front = "{start}{title} {rest}"
      for ending in [" *", " *.", ", *.", " (*.)", " (*)."] {
        at_end = "{start}{rest}" + ending.replace("*", title)
        for at, typed in in_each_case(at_end) {
          expect tidy_spelling(typed) == tidy_spelling(in_each_case(at_front)[at])
        }
      }
    }
  }
}

test "a late title's period makes no difference to any name" (
  first: Fragment,
  rest: List<(Gap, Fragment)>,
  drawn_title: ShortTitle,
) {
  title = short_titles[drawn_title]
  for ending in ["", ".", " A.", " Wm."] {
    typed = "{build(first, rest)}{ending} {title}"
    if words.split(typed.replace(",", " ")).size < 3 { continue }
    expect tidy_spelling("{typed}.") == tidy_spelling(typed)
  }
}

test "a late title with more after it isn't put in the middle of the name" {
  typed = each("Smith, John Rev Dr", "Price, Helen (Mrs) OBE")
  expect tidied(typed) == Outcome { spelling: typed, basis: :unclear }
}

test "a title after a name goes to the front or makes it unclear, whatever follows it" {
  name = each("Helen Price", "Price, Helen", "Berg, Anna van der", "Smith, J", "JO ANN LEE")
  for title in ["Mrs", "Rev.", "prof", "(Miss)", "(Lady)"] {
    for tail in [" Dr", " (Dr)", " Jr", " III PhD", " OBE", ", PhD", ", Sr.", ", Dr", " Jr (Dr)"] {
      outcome = tidied("{name} {title}{tail}")
      expect outcome.basis is :unclear or outcome == tidied("{title} {name}{tail}")
    }
  }
}

test "an exception keeps a last word from being read as a title" {
  style = style_with("Price MS\nMary Ann Miss")
  expect tidy(each("Helen Price MS", "HELEN PRICE MS"), false, style)
    == Outcome { spelling: "Helen Price MS", basis: :tidied }
  expect tidy("mary ann miss", false, style).spelling == "Mary Ann Miss"
}

test "a name with its title last is found to be a duplicate" with scenarios {
  typed = """
    id,name,confirmed
    1,Helen Price,
    2,"Price, Helen (Mrs)",
    3,Helen Price (Mrs),

    """

  expected = """
    Contacts: 3

    Changed spellings: 2
      id  typed               old cleaner        new cleaner
      2   Price, Helen (Mrs)  Helen (mrs) Price  Mrs. Helen Price
      3   Helen Price (Mrs)   Helen Price (mrs)  Mrs. Helen Price

    Groups that would merge: 1
      1.    1  Helen Price
            2  Mrs. Helen Price
      with  3  Mrs. Helen Price

    Groups that would split: 0

    Unclear names, left as typed: 0

    """

  expect_output("report", typed, expected)
}

test "the report keeps a name with initials and a late title with its duplicate" with scenarios {
  typed = """
    id,name,confirmed
    1,Mrs. J. A. Smith,
    2,"Smith, J. A. Mrs.",

    """

  expected = """
    Contacts: 2

    Changed spellings: 1
      id  typed              old cleaner       new cleaner
      2   Smith, J. A. Mrs.  J. A. Mrs. Smith  Mrs. J. A. Smith

    Groups that would merge: 0

    Groups that would split: 0

    Unclear names, left as typed: 0

    """

  expect_output("report", typed, expected)
}

test "several titles in one pair of brackets go to the front" with scenarios {
  typed = """
    id,name,confirmed
    1,"Smith, John (Rev Dr)",
    2,John Smith (Rev Dr),
    3,"Smith, John (Revd Canon)",
    4,John Smith,
    5,John Jones (Revd Canon),
    6,"Jones, John",
    7,"Smith, Robert (Big Bob)",
    8,Robert (Big Bob) Smith,

    """

  expected = """
    group,id,name,confirmed
    1,1,Rev. Dr. John Smith,
    1,2,Rev. Dr. John Smith,
    1,3,Revd. Canon John Smith,
    1,4,John Smith,
    2,5,Revd. Canon John Jones,
    2,6,John Jones,
    3,7,Robert (Big Bob) Smith,
    3,8,Robert (Big Bob) Smith,

    """

  expect_output("duplicates", typed, expected, titles: "Revd.\nCanon\n")
}

// None of these is among the fragments.
table Rank | typed: Str | tidy: Str {
  rev      | "Rev"      | "Rev."
  prof     | "prof."    | "Prof."
  sir      | "Sir"      | "Sir"
  cllr     | "Cllr."    | "Cllr"
}

type Ranks = List<Rank> where 2 <= it.size <= 4

test "several titles in brackets are read, or make a name unclear, wherever one does" (
  first: Fragment,
  rest: List<(Gap, Fragment)>,
  ranks: Ranks,
) {
  style = style_with(title_lines: "Cllr")
  several = ranks.map(rank => rank.typed).join(" ")
  for name in [build(first, rest), "Jo Lee", "Lee, Jo", "van Dijk, J. A.", "LEE JR, JO ANN"] {
    for layout in ["< (*)", "< (*).", "<, (*)", "(*) <", "< (*) Jr", "< (*), PhD", "< (*), Ann"] {
      one = tidy(layout.replace("<", name).replace("*", "Capt"), false, style)
      outcome = tidy(layout.replace("<", name).replace("*", several), false, style)
      if one.basis is :unclear {
        // Where the brackets are just a part of the name, one more word may change how it reads.
        other = tidy(layout.replace("<", name).replace("*", "Bob"), false, style)
        expect outcome.basis is :unclear or other.basis is :unclear
      } else if not one.spelling.contains("(Capt") {
        spelling = one.spelling.replace("Capt.", ranks.map(rank => rank.tidy).join(" "))

        // After two titles, a family name such as Miss would be read again as a third.
        expected = Outcome { spelling, basis: :tidied }
        if tidy(spelling, false, style) == expected {
          expect outcome == expected
        } else {
          expect outcome.basis is :unclear
        }
      }
    }
  }
}

test "titles in brackets needn't have spaces, but may be letters or two people's" {
  expect tidied(each("Jo Lee (Rev.Dr.)", "LEE, JO (REV.DR)", "JO LEE (REV DR)")).spelling
    == "Rev. Dr. Jo Lee"
  expect tidied(each("Jo Lee (REV Dr)", "Jo Lee (Rev.DR)", "Jo Lee (Mr Mrs)")).basis is :unclear
}

test "brackets with any other word in them aren't read as titles" {
  inside = each("Rev Bob", "Bob Dr", "Rev Bob Dr")
  expect tidied("Lee, Jo ({inside})").spelling == "Jo ({inside}) Lee"

  // After a name, a listed Sr. is the suffix.
  typed = each("Jo Lee (Rev Sr)", "Lee, Jo (Sr Dr)")
  expect tidy(typed, false, style_with(title_lines: "Sr.")).basis is :unclear
  expect generations.of(typed, style_with(title_lines: "Sr.")).written()
    == [vocabulary.Generation.senior]
}
