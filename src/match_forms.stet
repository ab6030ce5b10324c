// The forms in which names are compared, both to find duplicates and to find alike names.
import unicode
import ./vocabulary
import ./words

// Returns the runs of letters as they're compared, so apostrophes and invisible characters don't
// end one.
pub fn parts(text: Str) -> List<Text> {
  var kept = ""
  for c in text.chars {
    if not words.is_apostrophe(c) and not unicode.is_default_ignorable(c) { kept.push_char(c) }
  }

  words.letter_runs(kept)
}

// Returns the parts with a space between each. Initials that follow each other are one, so that
// J.R.R. matches JRR.
pub fn unpunctuated(text: Str) -> Text {
  var joined = "", follows_initial = false
  for part in parts(text) {
    is_initial = unicode.grapheme_count(part) == 1
    if not joined.is_empty() and not (is_initial and follows_initial) { joined.push(' ') }
    joined.add(part)
    follows_initial = is_initial
  }

  joined
}

// Prefixes are joined to what follows, so that van der Berg matches Vanderberg. Other parts stay
// apart, or Julia Nash would match Julian Ash. This only sees the folded parts, so no title, accent
// or hyphen can sway it.
pub fn join_prefixes(folded: Str, begins_name: Bool) -> Text {
  var joined = "", is_joined = true
  for part in folded.words() {
    is_first = begins_name and joined.is_empty()
    if not is_joined { joined.push(' ') }
    joined.add(part)
    is_joined = if is_first {
      vocabulary.can_begin_family(part)
    } else {
      vocabulary.is_prefix(part)
    }
  }

  joined
}
