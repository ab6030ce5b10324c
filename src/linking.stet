// Forms the groups from the names that match and from the office's decisions.
import ./decisions { Decisions }
import ./duplicates { Suffixes }
import ./groups { Pair }

// Two contacts who can't be one person.
pub data Clash { pair: Pair, reason: Reason }

pub table Reason   | message: Str {
  marked_different | "they're marked different"
  other_suffixes   | "they have different generational suffixes"
}

// Returns a label for each contact. `matches` has the position of the first name that each one
// matches. Fails with a Clash if `same` alone links one.
pub fn label(matches: [Int], suffixes: [Suffixes], decisions: Decisions) -> List<Int> {
  require matches.size == suffixes.size

  decided = groups.label_linked(matches.size, decisions.same)
  if clashes(decided, suffixes, decisions.different).values().first() is some(clash) { fail clash }

  name_links = List.filled_by(matches.size, at => (at, matches[at]))
  linked = groups.label_linked(matches.size, decisions.same + name_links)

  // Nothing shows which name match is the wrong one in a group with a clash, so none of them count.
  clashing = clashes(linked, suffixes, decisions.different)
  List.filled_by(matches.size, at => if clashing.has(linked[at]) {
    decided[at]
  } else {
    linked[at]
  })
}

// Returns a clash for the label of each group that holds any.
fn clashes(labels: [Int], suffixes: [Suffixes], different: [Pair]) -> Map<Int, Clash> {
  var found = Map<Int, Clash>()
  bearers = suffix_bearers(labels, suffixes)
  for at, own in suffixes {
    if not own.is_empty() and own != suffixes[bearers[labels[at]]] {
      found[labels[at]] = Clash { pair: (bearers[labels[at]], at), reason: :other_suffixes }
    }
  }

  for (a, b) in different {
    if labels[a] == labels[b] {
      found[labels[a]] = Clash { pair: (a, b), reason: :marked_different }
    }
  }

  found
}

// Returns a member who has a suffix, for the label of each group that has one.
pub fn suffix_bearers(labels: [Int], suffixes: [Suffixes]) -> Map<Int, Int> {
  var bearers = Map<Int, Int>()
  for at, own in suffixes {
    if not own.is_empty() and not bearers.has(labels[at]) { bearers[labels[at]] = at }
  }

  bearers
}
