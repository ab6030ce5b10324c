// Finds the pairs of contacts that the office still has to decide about.
import ./alike { Likenesses, Tag }
import ./grouping { Grouping }
import ./groups { Pair }
import ./linking

pub spec fn is_among(pair: Pair, found: [Pair]) -> Bool {
  found.has(pair) or found.has((pair.1, pair.0))
}

// Returns the first alike pair of each two groups that could be one, in the list's order.
pub fn pairs(grouped: Grouping) -> List<Pair> {
  // **It never asks about a pair that's been decided.**
  claim every pair in grouped.decisions.same { not is_among(pair, result) }
  claim every pair in grouped.decisions.different { not is_among(pair, result) }

  // Nor does it ask about two contacts who are already in one group.
  claim groups.are_apart(result, grouped.labels)

  labels = grouped.labels
  likenesses = Likenesses.of(grouped)

  // Grouping reads no suffix in "John Smith Senior KC", but there's one without the letters. Two
  // groups can't be one if they clash either way.
  with_letters = linking.by_group(labels, grouped.generations)
  without_letters = linking.by_group(labels, likenesses.generations)

  // These pairs of groups are marked different, or have been asked about.
  var settled = Set.of(grouped.decisions.different.map(((a, b)) => in_order(labels[a], labels[b])))
  var found = List<Pair>()
  for (a, b) in alike_pairs(likenesses.tags, labels) {
    invariant every pair in grouped.decisions.different {
      settled.has(in_order(labels[pair.0], labels[pair.1])) and not is_among(pair, found)
    }

    (one, other) = in_order(labels[a], labels[b])
    if one == other { continue }
    if with_letters[one].clashes_with(with_letters[other]) { continue }
    if without_letters[one].clashes_with(without_letters[other]) { continue }
    if settled.add((one, other)) { found.push((a, b)) }
  }

  found
}

// Returns alike pairs in the list's order. Only a group's first member with each tag can be in that
// group's first pair with another, so the rest are left out, and a large group costs little.
fn alike_pairs(tags: [List<Tag>], labels: [Int]) -> List<Pair> {
  var holders = Map<Tag, List<Int>>()
  for members in groups.members_of(labels) {
    for at in members {
      for tag in tags[at] {
        edit earlier = holders.get_or_insert(tag, [])
        if not (earlier.last() is some(last) and labels[last] == labels[at]) { earlier.push(at) }
      }
    }
  }

  var found = List<Pair>()
  for tag, own in holders {
    partner = tag.partner() else continue
    others = holders.get(partner) else continue
    for index, a in own {
      for b in others[if partner == tag { index + 1 } else { 0 }..] { found.push(in_order(a, b)) }
    }
  }

  found.sort()
  found
}

fn in_order(a: Int, b: Int) -> Pair { (min(a, b), max(a, b)) }
