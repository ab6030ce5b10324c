import ./helpers { clear_name, in_each_case }

fn spell(text: Str) -> Text { of(clear_name(text) else panic("the tests use clear names")) }

test "a name typed in one case gets its capitals" {
  tidy = each(
    "John Smith",
    "Anna van der Berg",
    "Omar al-Farsi",
    "Mary-Jane Smith-Jones",
    "Van Morrison",
    "Mr. van Dijk",
    "Dr. Al Green",
    "Mary Smith (née Jones)",
    "Minh Le",
    "Seán O'Brien",
    "Ka'iulani Cleghorn",
    "Ronald McDonald",
    "J.R.R. Tolkien",
    "J.-P. Sartre",
    "John Y Smith",
    "Henry Ford III",
    "Dr. Jo Lee Jr., PhD",
    "Robert \"Bob\" Hall",
    "Émile Zola",
    "Νίκος Παππάς",
    "Анна Петрова",
    "山田 太郎",
  )

  for typed in in_each_case(tidy) { expect spell(typed) == tidy }
}

test "capitals that look deliberate are kept" {
  tidy = each(
    "Dick Van Dyke",
    "DeShawn MacLeod",
    "Piet deVries",
    "AJ Smith",
    "Charles d'Artagnan",
    "Jacobus van 't Hoff",
    "José Ortega y Gasset",
    "De'Andre Hunter",
    "Nguyen Thi Vi",
  )

  expect spell(tidy) == tidy
}

test "careless capitals are mended" {
  expect spell("JOhn sMITH") == "John Smith"
  expect spell("Ronald Mcdonald Iii") == "Ronald McDonald III"
  expect spell("Seán O'brien-jones") == "Seán O'Brien-Jones"
  expect spell("ALİ İNAN") == "Ali İnan"
}

test "the parts are put in order, with the usual punctuation" {
  expect spell("smith,dr john , phd, jr") == "Dr. John Smith Jr., PhD"
  expect spell("BERG, ANNA VAN DER") == "Anna van der Berg"
}
