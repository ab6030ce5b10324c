expect title("DR") == "Dr." and title("miss.") == "Miss" and title("Drew") is none
expect suffix("(jr)")?.spelling == "Jr."
expect suffix("J.R.") is none
expect suffix("iii")?.generation == suffix("3RD")?.generation
expect suffix("Jr.")?.generation != suffix("II")?.generation
expect is_particle("VAN") and not is_particle("Vance")

test "no word has two meanings" {
  expect suffix_by_word.size == suffixes.size and title_spellings.size == titles.size
  expect suffix_by_word.all((word, _) => title(word) is none and not is_particle(word))
}
