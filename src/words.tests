expect split("  Mary \u{a0} Ann\tLee ") == ["Mary", "Ann", "Lee"]
expect split("Mary Smith - Jones") == ["Mary", "Smith-Jones"]
expect split("Dr.John St.Clair Ph.D.") == ["Dr.", "John", "St.", "Clair", "Ph.D."]
expect split("J.R.R. Tolkien") == ["J.R.R.", "Tolkien"]
expect split("J.-P.Sartre") == ["J.-P.", "Sartre"]
expect split("").is_empty()

expect runs("O'Neil-Jose\u{301} (2nd)")
  == ["O", "'", "Neil", "-", "Jose\u{301}", " ", "(", "2nd", ")"]

expect bare("(JR.)") == "jr"
expect caseless("D’ANGELO JOSE\u{301}") == caseless("d'angelo josé")
expect caseless("IŞIK") == caseless("Işık")
expect caseless("Jose") != caseless("José")

test "runs join to give the text back" (text: Text) { expect runs(text).join("") == text }

test "splitting loses only spaces" (text: Text) {
  expect split(text).join("") == unicode.words(text).join("")
}

expect is_capitalized("Ann") and is_capitalized("É.")
expect not is_capitalized(each("ann", "ANN", "McCoy", ""))
