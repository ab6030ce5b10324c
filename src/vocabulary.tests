import ./helpers { in_each_case }
import ./house_style { HouseStyle }
import ./tidying { Outcome }

expect title("DR") == "Dr." and title("miss.") == "Miss" and title("Drew") is none
expect suffix("(jr)")?.spelling == "Jr."
expect suffix("J.R.") is none
expect suffix("iii")?.generation == suffix("3RD")?.generation
expect suffix("Jr.")?.generation != suffix("II")?.generation
expect is_particle("VAN") and not is_particle("Vance")

test "no word has two meanings" {
  expect suffix_by_word.size == suffixes.size and title_spellings.size == titles.size
  expect suffix_by_word.all((word, _) => title(word) is none and not is_particle(word))
}

// These are written out again on purpose, so that a slip in the vocabulary doesn't change them too.
const right_titles =
  "Mr. Mrs. Ms. Mx. Miss Dr. Doctor Prof. Professor Rev. Reverend Fr. Father Sister Rabbi Sir Dame"
    + " Lord Lady Capt. Col. Sgt."

const right_generations = "Jr. Jnr. Junior Júnior Sr. Snr. Senior I II III IV V VI VII VIII IX"
  + " 1st 2nd 3rd 4th 5th 6th 7th 8th 9th"

const right_degrees = "PhD Ph.D. MD M.D. RN DDS CPA MBA Esq. OBE MBE CBE"

test "the vocabulary has just these titles and suffixes, spelled just so" {
  expect titles.join(" ") == right_titles
  expect suffixes.map(each => each.spelling).join(" ") == "{right_generations} {right_degrees}"
}

test "each title and suffix gets its spelling in a name, in any case, with or without its period" {
  for (spellings, layout, tidy_layout) in [
    (right_titles, "* Helen Price", "* Helen Price"),
    (right_generations, "Helen Price *", "Helen Price *"),
    (right_degrees, "Helen Price *", "Helen Price, *"),
    (right_degrees, "Price, Helen, *", "Helen Price, *"),
  ] {
    for word in spellings.words() {
      for written in [word, word.trim_suffix(".")] {
        for cased in in_each_case(written) {
          expect tidying.tidy(layout.replace("*", cased), false, HouseStyle.built_in())
            == Outcome { spelling: tidy_layout.replace("*", word), basis: :tidied }
        }
      }
    }
  }
}
