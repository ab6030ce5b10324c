const file =
  "\u{feff}# Ours\r\nffrench\r\n\r\nMacLeod\nVan  Dyke\nvan Dyke Parks\nKi-moon\nd'Angelo\n"

test "a listed spelling replaces whole words and the halves of hyphenated ones" {
  exceptions = Exceptions.parse(file)
  expect exceptions.apply("Tom Ffrench-Macleod Jr.") == "Tom ffrench-MacLeod Jr."
  expect exceptions.apply("Ban Ki-Moon") == "Ban Ki-moon"
  expect exceptions.apply("Rita D’Angelo") == "Rita d'Angelo"
  expect exceptions.apply("Ann Macleods Moon") == "Ann Macleods Moon"
}

test "the longer of two spellings wins" {
  exceptions = Exceptions.parse(file)
  expect exceptions.apply("Dick van Dyke") == "Dick Van Dyke"
  expect exceptions.apply("Dick Van Dyke Parks") == "Dick van Dyke Parks"
}

test "a list that contradicts itself, or has a line that isn't a name, is refused" {
  expect Exceptions.parse("MacLeod\nMacLeod").apply("Macleod") == "MacLeod"
  expect Exceptions.parse("MacLeod\n\nMacleod") fails BadLine {
    line: 3,
    problem: "Macleod is already listed as MacLeod",
  }

  expect Exceptions.parse(each("---", "MacLeod, Ian")) fails BadLine { line: 1, .. }
}

test "an empty list changes nothing" (name: Text) { expect Exceptions.empty().apply(name) == name }

test "a list whose lines end in CR alone isn't taken for one long spelling" {
  expect Exceptions.parse("ffrench\rMacLeod\r").apply("Ian Macleod") == "Ian MacLeod"
}

test "each line is read, and counted, however it ends" {
  first = each("\n", "\r\n", "\r")
  rest = each("\n", "\r\n", "\r")
  text = "# Ours{first}ffrench{rest}{rest}MacLeod{first}"
  expect Exceptions.parse(text).apply("Ffrench-Macleod") == "ffrench-MacLeod"
  expect Exceptions.parse("{text}Macleod") fails BadLine { line: 5, .. }
}
