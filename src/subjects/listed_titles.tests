// The titles that are listed with --titles, including those that are suffixes too, as Sr. is.
import unicode
import server/scenarios
import /src/drawn_names { Fragment, Gap, ListableTitle, build, listable_titles, title_layouts }
import /src/generations
import /src/helpers { style_with }
import /src/house_style { HouseStyle }
import /src/letters
import /src/main { expect_output }
import /src/tidying { Outcome, tidy }

test "a listed title is printed at the front, as it's listed" with scenarios {
  typed = """
    id,name,confirmed
    1,CLLR JOHN SMITH,
    2,"Lee, revd jo",
    3,"Smith, John (Cllr)",
    4,"Cllr. Smith, John",
    5,"John Smith, Cllr",
    6,lt col james ward,
    7,revd canon dr ann bell phd,

    """

  expected = """
    id,name,confirmed
    1,Cllr John Smith,
    2,"Revd. Jo Lee",
    3,"Cllr John Smith",
    4,"Cllr John Smith",
    5,"Cllr John Smith",
    6,Lt. Col. James Ward,
    7,"Revd. Canon Dr. Ann Bell, PhD",

    """

  expect_output(
    "tidy",
    typed,
    expected,
    titles: "# Our titles\nCllr\n\n  Revd. \nCanon\nLt.\nCllr\n",
  )
}

test "a listed title isn't read where Sgt. isn't, and a built-in one is unchanged" with scenarios {
  typed = """
    id,name,confirmed
    1,PETER CANON,
    2,"Canon, Peter",
    3,Mary Ann Canon,
    4,cllr. john smith,yes
    5,DR ANN BELL,
    6,Ann Bell Dr,
    7,hon jo lee,

    """

  expected = """
    id,name,confirmed
    1,Peter Canon,
    2,"Peter Canon",
    3,Mary Ann Canon,
    4,cllr. john smith,yes
    5,Dr. Ann Bell,
    6,Dr. Ann Bell,
    7,Hon Jo Lee,

    """

  expect_output("tidy", typed, expected, titles: "Cllr\nCanon\nDr\n")
}

// Neither word is among the fragments.
fn as_cllr(text: Str) -> Text {
  text.replace("Sgt", "Cllr").replace("SGT", "CLLR").replace("sgt", "cllr")
}

test "a listed title works just as Sgt. does, in any name" (
  first: Fragment,
  rest: List<(Gap, Fragment)>,
) {
  exception_lines = "Van Dyke\nSgt john ffrench\nPaul Mbe"
  (built_in, style) = (style_with(exception_lines), style_with(as_cllr(exception_lines), "Cllr."))
  for layout in title_layouts {
    for title in ["Sgt.", "SGT.", "sgt ", "Sgt "] {
      typed = layout.replace("*", title).replace(" )", ")").replace("<", build(first, rest))
      usual = tidy(typed, false, built_in)
      outcome = tidy(as_cllr(typed), false, style)
      expect outcome == Outcome { ..usual, spelling: as_cllr(usual.spelling) }
      expect generations.of(as_cllr(typed), style) == generations.of(typed, built_in)
    }
  }
}

test "listing a title changes no spelling of a name that doesn't have that word" (
  first: Fragment,
  rest: List<(Gap, Fragment)>,
  already: ListableTitle,
) {
  typed = build(first, rest)
  exception_lines = "Revd john ffrench Sr\nMary Lee\nJohn smith Jr PhD\nVan Dyke"
  before = tidy(typed, false, style_with(exception_lines, listable_titles[already]))
  for title in listable_titles {
    if letters.caseless_runs(typed).has(letters.caseless_runs(title)[0]) { continue }
    expect tidy(typed, false, style_with(exception_lines, "{listable_titles[already]}\n{title}"))
      == before
  }
}

test "two capitals that spell a listed title may be initials" {
  style = style_with(title_lines: "Br.")
  expect tidy(each("BR Ambedkar", "Ambedkar, BR"), false, style).basis is :unclear
  expect tidy(each("BR JOHN LEE", "BR John Lee", "Lee, Br John"), false, style).spelling
    == "Br. John Lee"
}

test "an exception can have a listed title in it, or stand beside one" with scenarios {
  typed = """
    id,name,confirmed
    1,REVD PIERS FFOLKES,
    2,"Garcia Lopez, Cllr Maria",

    """

  expected = """
    id,name,confirmed
    1,Revd. Piers ffolkes,
    2,"Cllr Maria Garcia Lopez",

    """

  expect_output(
    "tidy",
    typed,
    expected,
    "Revd Piers ffolkes\nGarcia Lopez\n",
    titles: "Cllr\nRevd.\nCanon\n",
  )
}

test "an exception covers a listed title, whichever of them has a period" {
  title = each("Cllr", "Cllr.")
  style = style_with(each("Cllr", "Cllr.") + " Piers ffolkes", title)
  expect tidy(each("CLLR PIERS FFOLKES", "Ffolkes, Cllr. Piers"), false, style)
    == Outcome { spelling: "{title} Piers ffolkes", basis: :tidied }
}

test "a listed title doesn't count in matching" with scenarios {
  typed = """
    id,name,confirmed
    1,Cllr John Smith,
    2,Jo Lee,
    3,"SMITH, JOHN",
    4,revd jo lee,yes
    5,Cllr Ann Smith,
    6,Hon John Smith,

    """

  expected = """
    group,id,name,confirmed
    1,1,Cllr John Smith,
    1,3,John Smith,
    2,2,Jo Lee,
    2,4,revd jo lee,yes

    """

  expect_output("duplicates", typed, expected, titles: "Cllr\nRevd.\nCanon\n")
}

test "a listed title isn't a given name for possible" with scenarios {
  typed = """
    id,name,confirmed
    1,Canon Peter Hart,
    2,Canon Alan Hart,
    3,C. Hart,
    4,P. Hart,
    5,A. Hart,
    6,Canon Hart,

    """

  expected = """
    decision,id_1,id_2,name_1,name_2,confirmed_1,confirmed_2
    ,1,4,Canon Peter Hart,P. Hart,,

    """

  decided = "decision,id_1,id_2\ndifferent,2,5\n"
  expect_output("possible", typed, expected, decided: decided, titles: "Cllr\nRevd.\nCanon\n")
}

test "the report's new groups follow the titles, and its old ones don't" with scenarios {
  typed = """
    id,name,confirmed
    1,Cllr John Smith,
    2,John Smith,
    3,Cllr Ann Smith,

    """

  expected = """
    Contacts: 3

    Changed spellings: 0

    Groups that would merge: 1
      1.    1  Cllr John Smith
      with  2  John Smith

    Groups that would split: 1
      1.    1  Cllr John Smith
      from  3  Cllr Ann Smith

    Unclear names, left as typed: 0

    """

  expect_output("report", typed, expected, titles: "Cllr\nRevd.\nCanon\n")
}

test "a listed Sr. is a title in front of a name" {
  title = each("Sr.", "Sr")
  style = style_with(title_lines: title)
  for (typed, expected) in [
    ("SR MARIA LOPEZ", "* Maria Lopez"),
    ("Lopez, sr. maria", "* Maria Lopez"),
    ("Sr Lopez, Maria", "* Maria Lopez"),
    ("Sr Maria", "* Maria"),
    ("Lopez, Sr. I.", "* I. Lopez"),
    ("Lopez, Rev Sr Dr Maria, PhD", "Rev. * Dr. Maria Lopez, PhD"),
    ("Sr Juan Gil Jr", "* Juan Gil Jr."),
    ("Gil Sr, Sr Juan", "* Juan Gil Sr."),
  ] {
    expect tidy(typed, false, style)
      == Outcome { spelling: expected.replace("*", title), basis: :tidied }
  }
}

test "listing a suffix or a degree as a title doesn't change how it's read after a name" {
  title = each("Sr.", "Sr", "Jr", "III", "Senior", "Md.", "PhD", "Esq", "OBE", "Mbe")
  style = style_with(title_lines: title)
  word = title.trim_suffix(".")
  for layout in [
    "John Smith *",
    "John Smith, *",
    "John Smith (*)",
    "Smith, John *",
    "Smith, John, *",
    "Smith, John (*.)",
    "John Smith, *, PhD",
    "John Smith, * RN",
    "John Smith, Dr *",
    "John Smith, * Dr",
    "John Smith, * (Sgt)",
    "John Smith, * Sgt",
    "John Smith * (Dr)",
    "van Dijk, *, Jan",
    "Mr and Mrs Smith, *",
  ] {
    for cased in [unicode.upper(word), unicode.lower(word)] {
      typed = layout.replace("*", cased)
      expect tidy(typed, false, style) == tidy(typed, false, HouseStyle.built_in())
    }
  }
}

test "a listed title after just a family name is still the suffix, unless it may be a given name" {
  style = style_with(title_lines: "Sr.\nMd.")
  expect tidy(each("Smith, Sr., John", "Smith Sr, John"), false, style).spelling == "John Smith Sr."
  expect tidy("Smith, Sr", false, style).spelling == "Smith Sr."
  expect tidy("Rahman, md", false, style).spelling == "Md. Rahman"
}

test "an exception covers a listed Sr. or Md. both as a title and as a suffix" {
  style = style_with("Sr. Jo ffolkes Sr\nMd Al ffrench MD", "Sr\nMd.")
  expect tidy("SR JO FFOLKES SR", false, style).spelling == "Sr Jo ffolkes Sr."
  expect tidy("MD AL FFRENCH MD", false, style).spelling == "Md. Al ffrench, MD"
}

test "a listed Sr. doesn't hide that tidying would make a suffix into a name" {
  typed = each("Sr.", "Sgt.") + " Lee PhD Senior"
  expect tidy(typed, false, style_with(title_lines: "Sr."))
    == Outcome { spelling: typed, basis: :unclear }
}

test "a listed Sr. is a Sister's title before her name, and a father's suffix after his"
    with scenarios {
  typed = """
    id,name,confirmed
    1,Sr. Maria Lopez,
    2,"Lopez, Sr. Maria",
    3,Maria Lopez,
    4,"John Smith, Sr.",
    5,John Smith Sr.,
    6,John Smith Jr.,
    7,John Smith,

    """

  expected = """
    group,id,name,confirmed
    1,1,Sr. Maria Lopez,
    1,2,Sr. Maria Lopez,
    1,3,Maria Lopez,
    2,4,John Smith Sr.,
    2,5,John Smith Sr.,

    """

  expect_output("duplicates", typed, expected, titles: "Sr.\n")
}

const sisters = """
  id,name,confirmed
  1,Sr. Maria Lopez,
  2,"LOPEZ, SR MARIA",yes
  3,Maria Lopez,
  4,"Walter Pruitt, Sr.",
  5,Walter Pruitt (Sr),
  6,Walter Pruitt,
  7,Sr. Walter Pruitt Jr.,
  8,Walter Pruitt Jr.,
  9,Sr M. Lopez,

  """

test "a listed Sr. doesn't count in matching as a title, but still does as a suffix"
    with scenarios {
  expected = """
    group,id,name,confirmed
    1,1,Sr. Maria Lopez,
    1,2,"LOPEZ, SR MARIA",yes
    1,3,Maria Lopez,
    2,4,Walter Pruitt Sr.,
    2,5,Walter Pruitt Sr.,
    3,7,Sr. Walter Pruitt Jr.,
    3,8,Walter Pruitt Jr.,

    """

  expect_output("duplicates", sisters, expected, titles: "Br.\nSr.\n")
}

test "possible sets a listed Sr. aside, and doesn't ask about a father and his son" with scenarios {
  expected = """
    decision,id_1,id_2,name_1,name_2,confirmed_1,confirmed_2
    ,1,9,Sr. Maria Lopez,Sr. M. Lopez,,
    ,4,6,Walter Pruitt Sr.,Walter Pruitt,,
    ,6,7,Walter Pruitt,Sr. Walter Pruitt Jr.,,

    """

  expect_output("possible", sisters, expected, titles: "Br.\nSr.\n")
}
