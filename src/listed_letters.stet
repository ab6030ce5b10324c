// Finds the letters that end a name and are listed as exceptions, such as KC, BSc or K.C. Two jobs
// leave them out, and they're meant to differ in three ways:
// - `possible` looks them up in the whole tidy spelling, so the exception `Dr Alan Price KC` lists
//   his KC. Initials are told before there is a spelling, so only the name's own words count.
// - `possible` looks past a suffix or a title among them, as in "Jo Lee BSc M.D. FRCS".
// - `possible` keeps a word that begins with IJ, since IJzerman is the family name to compare.
import ./exceptions { Exceptions }
import ./titles { Titles }
import ./vocabulary
import ./words

// Returns the letters that don't count in telling initials from a given name.
pub fn for_initials(name_words: [Text], exceptions: Exceptions) -> List<Text> {
  if name_words.size <= 2 { return [] }
  listed_runs = exceptions.runs_listed_in(name_words.join(" "))
  find(name_words, word => are_letters(word, listed_runs), can_be_among: _ => false)
}

// Returns the letters that don't count in `possible`. `listed_runs` are those of the tidy spelling.
pub fn for_possible(
  name_words: [Text],
  listed_runs: Map<Text, Text>,
  titles: Titles,
) -> List<Text> {
  find(
    name_words,
    word => are_letters(word, listed_runs) and not words.bare(word).starts_with("ij"),
    can_be_among: word => {
      vocabulary.read_suffix(word, 2) is not none or titles.spelling(word) is not none
    },
  )
}

// Letters come last, after a given and a family name. They're returned in their typed order.
fn find(
  name_words: [Text],
  is_wanted: fn(Str) -> Bool,
  can_be_among: fn(Str) -> Bool,
) -> List<Text> {
  [_, _, .., last] = name_words else return []
  if not is_wanted(last) { return [] }

  var letters = List<Text>()
  for word in reverse name_words[2..] {
    if is_wanted(word) { letters.push(word) } else if not can_be_among(word) { break }
  }

  letters.reversed()
}

// True if the exceptions spell all of a word, and as letters are spelled.
fn are_letters(word: Str, listed_runs: Map<Text, Text>) -> Bool {
  var spelled = ""
  for run in words.runs(word) {
    spelled.add(
      if words.has_letters(run) {
        listed_runs.get(words.caseless(run)) else return false
      } else {
        run
      }
    )
  }

  words.has_capitals_of_letters(spelled) or (words.is_initials(spelled) and spelled.has('.'))
}
