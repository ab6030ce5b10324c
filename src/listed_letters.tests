import ./helpers { style_with }

// Returns the letters that are left out for initials, and those that are left out for `possible`.
fn left_out(name: Str, exceptions: Str, title: Str = "") -> (Text, Text) {
  style = style_with(exceptions)
  name_words = words.split(name)
  listed_runs = style.exceptions.runs_listed_in(title + name)
  (
    for_initials(name_words, style.exceptions).join(" "),
    for_possible(name_words, listed_runs, style.titles).join(" "),
  )
}

test "both jobs find the listed letters that follow a given and a family name" {
  expect left_out("Jo Lee BSC K.C. EdD", "BSc\nK.C.\nEdD") == ("BSC K.C. EdD", "BSC K.C. EdD")
  expect left_out(
    each("Ram KC", "Jo Lee FRCS", "Jo Lee KC (Hons)", "Jo Ann MacLeod"),
    "KC\nMacLeod",
  ) == ("", "")
}

test "only possible finds letters that are listed within a name with its title" {
  expect left_out("Alan Price KC", "Dr Alan Price KC", title: "Dr. ") == ("", "KC")
}

test "only possible looks past a suffix or a title among listed letters" {
  expect left_out(each("Jo Lee BSc M.D. KC", "Jo Lee BSc (Mrs) KC"), "BSc\nKC") == ("KC", "BSc KC")
}

test "only possible takes a listed word that begins with IJ for a family name" {
  expect left_out("Jan Piet IJzerman", "IJzerman") == ("IJzerman", "")
}
