// Puts contacts in groups by their keys or links, and compares two ways of grouping them. A contact
// is known by its position in the list.
import graph

pub type Pair = (Int, Int)

// Returns a label for each contact, which is the position of the first contact in its group.
pub fn label_by<K: Key + Copy>(keys: [K?]) -> List<Int> {
  claim result.size == keys.size
  claim every first in result { result.get(first) == first }

  // Two contacts are in one group just when they have the same key. One with no key is alone.
  claim every a in 0..keys.size {
    every b in 0..keys.size {
      (result[a] == result[b]) == (a == b or (keys[a] is not none and keys[a] == keys[b]))
    }
  }

  var first_with = Map<K, Int>(), labels = List<Int>()
  for at, maybe_key in keys {
    invariant labels.size == at
    invariant every key, first in first_with { 0 <= first < at and keys[first] == key }
    invariant every done in 0..at {
      if keys[done] is some(key) {
        first_with.get(key) == labels[done]
      } else {
        labels[done] == done
      }
    }

    if maybe_key is some(key) {
      if not first_with.has(key) { first_with[key] = at }
      labels.push(first_with[key])
    } else {
      labels.push(at)
    }
  }

  labels
}

pub spec fn are_together(pairs: [Pair], labels: [Int]) -> Bool {
  every pair in pairs { labels.get(pair.0) == labels.get(pair.1) }
}

pub spec fn are_apart(pairs: [Pair], labels: [Int]) -> Bool {
  every pair in pairs { labels.get(pair.0) != labels.get(pair.1) }
}

// True if `other` keeps each contact with the first of its group, and so divides no group.
pub spec fn keeps_whole(other: [Int], labels: [Int]) -> Bool {
  every at, first in labels { other.get(at) == other.get(first) }
}

// Returns the same kind of labels, for the groups that are linked directly or through others.
pub fn label_linked(count: Size, links: [Pair]) -> List<Int> {
  require every link in links { 0 <= link.0 < count and 0 <= link.1 < count }
  claim result.size == count and every label in result { 0 <= label < count }
  claim are_together(links, result)

  // Nobody else is grouped. Any labels that keep the links together keep these groups together too.
  claim every other: List<Int> {
    if are_together(links, other) { keeps_whole(other, result) }
  }

  var sets = graph.UnionFind.new()
  for done, (a, b) in links {
    invariant every link in links[..done] {
      sets.smallest_in_set(link.0) == sets.smallest_in_set(link.1)
    }

    invariant every other: List<Int> {
      if are_together(links, other) {
        every at in 0..count { other.get(at) == other.get(sets.smallest_in_set(at)) }
      }
    }

    _ = sets.union(a, b)
  }

  sets.labels(count).map(label => Int(label))
}

// True if each of `found` is a whole group in `labels`, and nothing more.
pub spec fn are_whole_groups(found: [List<Int>], labels: [Int]) -> Bool {
  every members in found {
    every a in members {
      0 <= a < labels.size
        and every b in 0..labels.size { members.has(b) == (labels[a] == labels[b]) }
    }
  }
}

// True if no group is listed twice, and no contact is.
pub spec fn has_no_repeats(found: [List<Int>]) -> Bool {
  every i, members in found {
    (every a in members { members.count_of(a) == 1 }) and every j in 0..i {
      every a in members { not found[j].has(a) }
    }
  }
}

// Returns the members of each group, in the order of their first members.
pub fn members_of(labels: [Int]) -> List<List<Int>> {
  claim are_whole_groups(result, labels)
  claim has_no_repeats(result)

  List.filled_by(labels.size, at => at).group_by(at => labels[at]).values()
}

// Returns the members of each group in `labels` that isn't all in one group in `other_labels`.
pub fn divided(labels: [Int], other_labels: [Int]) -> List<List<Int>> {
  require labels.size == other_labels.size
  claim are_whole_groups(result, labels)
  claim has_no_repeats(result)

  // Each is really divided.
  claim every members in result {
    any a in members { other_labels[a] != other_labels[members[0]] }
  }

  // None is missed.
  claim every a in 0..labels.size {
    every b in 0..labels.size {
      if labels[a] == labels[b] and other_labels[a] != other_labels[b] {
        any members in result { members.has(a) }
      }
    }
  }

  members_of(labels)
    .filter(members => members.any(at => other_labels[at] != other_labels[members[0]]))
}
