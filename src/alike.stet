// Decides which names may be one person's, as J. Smith and John Smith may. Each name gets a few
// tags, so that those alike to it can be looked up, and needn't be searched for.
import unicode
import ./duplicates
import ./generations { Generations }
import ./grouping { Grouping }
import ./house_style { HouseStyle }
import ./listed_letters
import ./match_forms
import ./old_cleaner { OldCleaner }
import ./parser
import ./tidying { Outcome }
import ./words

// Two names are alike if one has a tag, and the other has that tag's partner.
pub type Tag =
  | matching(label: Int)
  | matching_without_letters(label: Int)
  | first_name(family: Text, letters: Text)
  | initial(family: Text, letters: Text)
  | beginning(family: Text, letters: Text)

pub fn Tag.partner(self) -> Tag? {
  match self {
    :matching(_) | :matching_without_letters(_) | :first_name(_, _) => self
    :initial(family, letters) => Tag.beginning(family, letters)
    :beginning(_, _) => none
  }
}

// What's compared of each contact's name, which is read without the listed letters after it.
pub data Likenesses { tags: List<List<Tag>>, generations: List<Generations> }

pub fn Likenesses.of(grouped: Grouping) -> Likenesses {
  // Without its letters, the rest of a name may read differently, as in "JOHN SMITH OBE KC".
  var outcomes = copy grouped.unconfirmed, found = copy grouped.generations
  for at, outcome in grouped.unconfirmed {
    if outcome.basis is :unclear { continue }
    typed = grouped.contacts[at].name
    rest = cross_out_letters(typed, outcome.spelling, grouped.style) else continue
    outcomes[at] = tidying.tidy(rest, false, grouped.style)
    found[at] = generations.of(outcomes[at].spelling, grouped.style)
  }

  var tags = short_name_tags(outcomes, grouped.style)
  for at, label in grouped.matches { tags[at].push(:matching(label)) }

  // "Ana Ruiz Gil" is alike to "Ana Ruiz-Gil" only because they match, so "Ana Ruiz Gil KC" is too.
  if outcomes != grouped.unconfirmed {
    spellings = outcomes.map(outcome => outcome.spelling)
    for at, label in duplicates.label(spellings, found, grouped.style) {
      if grouped.unconfirmed[at].basis is :unclear { continue }
      tags[at].push(:matching_without_letters(label))
    }
  }

  Likenesses { tags, generations: found }
}

// Returns a clear name as it was typed, but without the listed letters after its given and family
// names, or none if it has no such letters. `tidied` is its tidy spelling.
fn cross_out_letters(typed: Str, tidied: Str, style: HouseStyle) -> Text? {
  listed_runs = style.exceptions.runs_listed_in(tidied)
  if listed_runs.is_empty() { return none }
  name = parser.parse(typed, style) catch _ { return none }
  if name.given.is_empty() { return none }
  var letters = listed_letters.for_possible(name.given + name.family, listed_runs, style.titles)
  if letters.is_empty() { return none }

  // This goes from the end, since "KC Price KC" has to keep its initials.
  var kept = List<Text>()
  for word in reverse words.split(typed.replace(",", " , ")) {
    if letters.last() == word { _ = letters.pop() } else { kept.push(word) }
  }

  kept.reversed().join(" ")
}

// Returns the tags of each name's first given name and family name.
fn short_name_tags(outcomes: [Outcome], style: HouseStyle) -> List<List<Tag>> {
  var positions = List<Int>(), short_names = List<ShortName>()
  for at, outcome in outcomes {
    short_names.push(shorten(outcome, style) else continue)
    positions.push(at)
  }

  firsts = OldCleaner.fold_accents(short_names.map(name => name.first))
  families = OldCleaner.fold_accents(short_names.map(name => name.family))
  var found = List.filled(outcomes.size, List<Tag>())
  for index, at in positions {
    family = match_forms.join_prefixes(unicode.fold_full(families[index]), begins_name: false)
    is_initial = unicode.grapheme_count(short_names[index].first) == 1
    found[at] = name_tags(unicode.fold_full(firsts[index]), family, is_initial)
  }

  found
}

fn name_tags(first: Text, family: Text, is_initial: Bool) -> List<Tag> {
  // A word may be nothing but accents.
  if first.is_empty() or family.is_empty() { return [] }

  // An initial can fold to two letters, as Þ does to th.
  var found: List<Tag> = [
    :first_name(family, first),
    :beginning(family, unicode.first_graphemes(first, 1)),
    :beginning(family, unicode.first_graphemes(first, 2)),
  ]

  if is_initial { found.push(:initial(family, first)) }
  found
}

// A first given name or initial, and a family name, with no punctuation.
data ShortName { first: Text, family: Text }

// Returns none for an unclear name, or one with no given name.
fn shorten(outcome: Outcome, style: HouseStyle) -> ShortName? {
  if outcome.basis is :unclear { return none }
  name = parser.parse(outcome.spelling, style) catch _ { return none }
  word = try name.given.first()
  given = if words.is_short_capitals(word) and name.has_initials {
    unicode.first_graphemes(word, 1)
  } else {
    word
  }

  ShortName {
    first: try match_forms.parts(given).first(),
    family: match_forms.unpunctuated(name.family.join(" ")),
  }
}
