// These tests call the real Python module, and record how it behaves, mistakes included.

fn clean(name: Text) -> Cleaned { OldCleaner.clean_all([name])[0] }

test "it handles plain names" {
  expect clean("  SMITH,  JOHN ") == Cleaned { spelling: "John Smith", key: "john smith" }
  expect clean("dr. josé garcía") == Cleaned { spelling: "Dr. José García", key: "jose garcia" }
  expect clean("") == Cleaned { spelling: "", key: "" }
}

test "it mangles particles, suffixes and hyphens" {
  expect clean("Anna van der Berg").spelling == "Anna Van Der Berg"
  expect clean("Henry Ford III").spelling == "Henry Ford Iii"
  expect clean("John Smith, Jr.").spelling == "Jr. John Smith"
  expect clean("Mary Smith-Jones").spelling == "Mary Smith Jones"
}

test "it takes a father and a son for one person" {
  expect clean("John Smith Jr.").key == clean("John Smith Sr.").key
}

test "folding drops accents, however they're encoded, and leaves other scripts alone" {
  expect OldCleaner.fold_accents(["José", "Jose\u{301}", "Łukasz Strauß", "Søren", "सुनील", ""])
    == ["Jose", "Jose", "Lukasz Strauss", "Soren", "सुनील", ""]
}
