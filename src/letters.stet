// Checks that a new spelling has the letters that were typed. This uses none of the code that
// spells names, not even words.stet, so that one mistake can't be in both.
import unicode

// True if the two have the same runs of letters, each as many times, in any order.
pub spec fn are_same(typed: Str, spelling: Str) -> Bool {
  is_permutation(caseless_runs(typed), caseless_runs(spelling))
}

pub fn are_kept(typed: Str, spelling: Str) -> Bool {
  claim if result { are_same(typed, spelling) }

  typed == spelling or caseless_runs(typed).sorted() == caseless_runs(spelling).sorted()
}

// Accents and digits count as letters. Anything else ends a run, so "O'Neil" has "o" and "neil".
pub fn caseless_runs(text: Str) -> List<Text> {
  unicode
    .split_where(text, c => unicode.category(c).label[0] is not 'L' | 'M' | 'N')
    .filter(run => not run.is_empty())
    .map(without_case)
}

// The Turkish ı, i, I and İ are one letter here, since a change of case can lead from each to the
// next. An accent is the same whether or not it's typed as a character of its own.
fn without_case(run: Str) -> Text {
  if run.is_ascii() { return run.lower_ascii() }

  var lowered = ""
  for c in unicode.nfd(run.replace("İ", "I")).chars {
    lowered.push_char(unicode.lower_char(unicode.upper_char(c)))
  }

  lowered.replace("i\u{307}", "i")
}
