// Finds the pairs of contacts that the office still has to decide about.
import ./alike { Tag }
import ./duplicates { Suffixes }
import ./grouping { Grouping }
import ./groups { Pair }
import ./house_style { HouseStyle }
import ./linking

pub spec fn is_among(pair: Pair, found: [Pair]) -> Bool {
  found.has(pair) or found.has((pair.1, pair.0))
}

// Returns the first alike pair of each two groups that could be one, in the list's order.
pub fn pairs(grouped: Grouping, style: HouseStyle) -> List<Pair> {
  // **It never asks about a pair that's been decided.**
  claim every pair in grouped.decisions.same { not is_among(pair, result) }
  claim every pair in grouped.decisions.different { not is_among(pair, result) }

  // Nor does it ask about two contacts who are already in one group.
  claim groups.are_apart(result, grouped.labels)

  labels = grouped.labels
  outcomes = alike.without_letters(grouped, style)

  // Grouping reads no suffix in "John Smith Senior KC", but there's one without the letters.
  uncovered = List.filled_by(labels.size, at => if outcomes[at] == grouped.unconfirmed[at] {
    grouped.suffixes[at]
  } else {
    duplicates.suffixes(outcomes[at].spelling, style)
  })

  readings = [GroupSuffixes(labels, grouped.suffixes), GroupSuffixes(labels, uncovered)]

  // These pairs of groups are marked different, or have been asked about.
  var settled = Set.of(grouped.decisions.different.map(((a, b)) => in_order(labels[a], labels[b])))
  var found = List<Pair>()
  for (a, b) in alike_pairs(alike.tags(grouped, outcomes, style), labels) {
    invariant every pair in grouped.decisions.different {
      settled.has(in_order(labels[pair.0], labels[pair.1])) and not is_among(pair, found)
    }

    if labels[a] == labels[b] { continue }
    have_other_suffixes = readings.any(reading => reading.differ(labels[a], labels[b]))
    if not have_other_suffixes and settled.add(in_order(labels[a], labels[b])) {
      found.push((a, b))
    }
  }

  found
}

// The suffixes of each contact, and a member who has some for each group that does.
type GroupSuffixes { suffixes: [Suffixes], bearers: Map<Int, Int> }

fn GroupSuffixes.new(labels: [Int], suffixes: [Suffixes]) -> GroupSuffixes {
  from suffixes

  GroupSuffixes { suffixes, bearers: linking.suffix_bearers(labels, suffixes) }
}

fn GroupSuffixes.differ(self, label: Int, other_label: Int) -> Bool {
  @bearers.get(label) is some(first)
    and @bearers.get(other_label) is some(second)
    and @suffixes[first] != @suffixes[second]
}

// Returns alike pairs in the list's order. Only a group's first member with each tag can be in that
// group's first pair with another, so the rest are left out, and a large group costs little.
fn alike_pairs(tags: [List<Tag>], labels: [Int]) -> List<Pair> {
  var holders = Map<Tag, List<Int>>()
  for members in groups.members_of(labels) {
    for at in members {
      for tag in tags[at] {
        edit earlier = holders.get_or_insert(tag, [])
        if not (earlier.last() is some(last) and labels[last] == labels[at]) { earlier.push(at) }
      }
    }
  }

  var found = List<Pair>()
  for tag, own in holders {
    partner = tag.partner() else continue
    others = holders.get(partner) else continue
    for index, a in own {
      for b in others[if partner == tag { index + 1 } else { 0 }..] { found.push(in_order(a, b)) }
    }
  }

  found.sort()
  found
}

fn in_order(a: Int, b: Int) -> Pair { (min(a, b), max(a, b)) }
