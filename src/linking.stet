// Forms the groups from the names that match and from the office's decisions.
import ./decisions { Decisions }
import ./generations { Generations }
import ./groups { Pair }

// Two contacts who can't be one person.
pub data Clash { pair: Pair, reason: Reason }

pub table Reason   | message: Str {
  marked_different | "they're marked different"
  other_suffixes   | "they have different generational suffixes"
}

pub spec fn differ(a: Generations, b: Generations) -> Bool {
  not a.is_empty() and not b.is_empty() and a.compared() != b.compared()
}

pub spec fn is_clash(pair: Pair, generations: [Generations], different: [Pair]) -> Bool {
  different.has(pair)
    or (generations.get(pair.0) is some(a) and generations.get(pair.1) is some(b) and differ(a, b))
}

// True if the group that `member` is in holds a clash.
pub spec fn has_clash(
  labels: [Int],
  member: Int,
  generations: [Generations],
  different: [Pair],
) -> Bool {
  any pair: Pair {
    is_clash(pair, generations, different)
      and labels.get(pair.0) == labels.get(member)
      and labels.get(pair.1) == labels.get(member)
  }
}

// Returns a label for each contact. `matches` has the position of the first name that each one
// matches. Fails with a Clash if `same` alone links one.
pub fn label(matches: [Int], generations: [Generations], decisions: Decisions) -> List<Int> {
  require matches.size == generations.size
  claim if succeeds { result.size == matches.size }
  claim if succeeds { groups.are_together(decisions.same, result) }
  claim if succeeds { groups.are_apart(decisions.different, result) }
  claim if succeeds {
    every a in 0..result.size {
      every b in 0..result.size {
        if differ(generations[a], generations[b]) { result[a] != result[b] }
      }
    }
  }

  // The decisions are only refused if every way of grouping that obeys `same` holds the clash.
  claim if fails Clash(clash) {
    is_clash(clash.pair, generations, decisions.different) and every other: List<Int> {
      if groups.are_together(decisions.same, other) {
        other.get(clash.pair.0) == other.get(clash.pair.1)
      }
    }
  }

  // Take any groups that keep together the names that match, and those marked `same`. Ours are no
  // larger, and where one of them holds no clash, its name matches all count.
  claim if succeeds {
    every other: List<Int> {
      if groups.are_together(decisions.same, other) and groups.keeps_whole(other, matches) {
        groups.keeps_whole(other, result) and every at, first in matches {
          result.get(at) == result.get(first)
            or has_clash(other, at, generations, decisions.different)
        }
      }
    }
  }

  decided = groups.label_linked(matches.size, decisions.same)
  if clashes(decided, generations, decisions.different).values().first() is some(clash) {
    fail clash
  }

  name_links = List.filled_by(matches.size, at => (at, matches[at]))
  linked = groups.label_linked(matches.size, decisions.same + name_links)

  // Nothing shows which name match is the wrong one in a group with a clash, so none of them count.
  clashing = clashes(linked, generations, decisions.different)
  List.filled_by(matches.size, at => if clashing.has(linked[at]) {
    decided[at]
  } else {
    linked[at]
  })
}

// Returns a clash for the label of each group that holds any.
fn clashes(labels: [Int], generations: [Generations], different: [Pair]) -> Map<Int, Clash> {
  require labels.size == generations.size
  claim every pair in different {
    0 <= pair.0 < labels.size
      and 0 <= pair.1 < labels.size
      and if labels[pair.0] == labels[pair.1] { result.has(labels[pair.0]) }
  }

  claim every a in 0..labels.size {
    every b in 0..labels.size {
      if labels[a] == labels[b] and differ(generations[a], generations[b]) { result.has(labels[a]) }
    }
  }

  claim every label, clash in result {
    is_clash(clash.pair, generations, different)
      and labels.get(clash.pair.0) == label
      and labels.get(clash.pair.1) == label
  }

  var found = Map<Int, Clash>()
  bearers = find_bearers(labels, generations)
  for at, own in generations {
    invariant every done in 0..at {
      if not generations[done].is_empty() and not found.has(labels[done]) {
        bearers.get(labels[done]) is some(bearer)
          and generations[done].compared() == generations[bearer].compared()
      }
    }

    if not own.is_empty() and own.clashes_with(generations[bearers[labels[at]]]) {
      found[labels[at]] = Clash { pair: (bearers[labels[at]], at), reason: :other_suffixes }
    }
  }

  for (a, b) in different {
    if labels[a] == labels[b] {
      found[labels[a]] = Clash { pair: (a, b), reason: :marked_different }
    }
  }

  found
}

// Returns each group's generations at the position of its label. They're those of its first member
// who has any.
pub fn by_group(labels: [Int], generations: [Generations]) -> List<Generations> {
  var found = List.filled(labels.size, Generations {})
  for group, at in find_bearers(labels, generations) { found[group] = generations[at] }
  found
}

// Returns the first member who has a generation, for the label of each group that has one.
fn find_bearers(labels: [Int], generations: [Generations]) -> Map<Int, Int> {
  require labels.size == generations.size
  claim every label, at in result { labels.get(at) == label and not generations[at].is_empty() }
  claim every at, own in generations {
    if not own.is_empty() { result.has(labels[at]) }
  }

  var bearers = Map<Int, Int>()
  for at, own in generations {
    if not own.is_empty() and not bearers.has(labels[at]) { bearers[labels[at]] = at }
  }

  bearers
}
