test "a listed title is found in any case, with or without its period, and spelled as listed" {
  titles = Titles.parse("\u{feff}# Ours\r\nCllr\r\n\r\n\u{a0} Revd.\t\n  # Hon\rHRH\nCllr")
  expect titles.spelling(each("cllr", "CLLR.", "(Cllr)")) == "Cllr"
  expect titles.spelling(each("revd", "Revd.")) == "Revd."
  expect titles.spelling("Hrh") == "HRH"
  expect titles.spelling(each("Hon", "Ours", "Cllrs", "")) is none
}

test "a title that's built in keeps its spelling" {
  titles = Titles.parse(each("", "Dr\nSIR."))
  expect titles.spelling("dr") == "Dr." and titles.spelling("sir") == "Sir"
  expect titles.listed_spelling("dr") is none
}

test "a title can be in any script, and its accents count however they're encoded" {
  titles = Titles.parse("Pe\u{300}re\nΠατήρ\nश्री")
  expect titles.spelling("PÈRE") == "Pe\u{300}re" and titles.spelling("Pere") is none
  expect titles.spelling("ΠΑΤΉΡ") == "Πατήρ" and titles.spelling("श्री") == "श्री"
}

test "a line that isn't one word of letters is refused" {
  bad = each(
    "Rt Hon",
    "Rt.Hon",
    "Lt-Col",
    "Ma'am",
    "2Lt",
    "Lt2",
    "Revd..",
    "Revd .",
    ".Revd",
    ".",
    "(Cllr)",
    "Cllr,",
    "Cllr # ours",
    "\u{301}",
    "Cl\u{ad}lr",
  )

  expect Titles.parse("# Ours\n\nCanon\n{bad}\n") fails BadLine {
    line: 4,
    problem: "expected one word of letters, with or without a final period",
  }
}

test "of two spellings of one title, the later is refused, even if it's built in" {
  (first, second) = each(("Revd", "Revd."), ("Revd.", "Revd"), ("Cllr", "CLLR"), ("Dr.", "Dr"))
  expect Titles.parse("{first}\nCanon\n{first}\n{second}\n") fails BadLine { line: 4, .. }
}

test "any text is refused, or else each of its titles is found" (text: Text) {
  titles = Titles.parse(text) catch _ { return }
  for (_, title) in words.entries(text) { expect titles.spelling(title) is not none }
}

test "only a title that's a suffix too may mean a generation" {
  expect Titles.parse("Cllr\nSr.\nMd.\nDr").generations == [Generation.senior]
  expect not Titles.built_in().may_mean(each(Generation.senior, :junior, :numbered(3)))
}
