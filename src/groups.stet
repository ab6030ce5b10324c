// Puts contacts in groups by their keys, and compares two ways of grouping them. A contact is known
// by its position in the list.

// Returns a label for each contact, which is the position of the first contact in its group.
pub fn label_by<K: Key + Copy>(keys: [K?]) -> List<Int> {
  claim result.size == keys.size

  // Two contacts are in one group just when they have the same key. One with no key is alone.
  claim every a in 0..keys.size {
    every b in 0..keys.size {
      (result[a] == result[b]) == (a == b or (keys[a] is not none and keys[a] == keys[b]))
    }
  }

  var first_with = Map<K, Int>(), labels = List<Int>()
  for at, maybe_key in keys {
    invariant labels.size == at
    invariant every key, first in first_with { 0 <= first < at and keys[first] == key }
    invariant every done in 0..at {
      if keys[done] is some(key) {
        first_with.get(key) == labels[done]
      } else {
        labels[done] == done
      }
    }

    if maybe_key is some(key) {
      if not first_with.has(key) { first_with[key] = at }
      labels.push(first_with[key])
    } else {
      labels.push(at)
    }
  }

  labels
}

// Returns the members of each group in `labels` that isn't all in one group in `other_labels`.
pub fn divided(labels: [Int], other_labels: [Int]) -> List<List<Int>> {
  require labels.size == other_labels.size

  // Each is a whole group, and nothing more.
  claim every members in result {
    every a in members {
      0 <= a < labels.size
        and every b in 0..labels.size { members.has(b) == (labels[a] == labels[b]) }
    }
  }

  // Each is really divided.
  claim every members in result {
    any a in members { other_labels[a] != other_labels[members[0]] }
  }

  // None is missed.
  claim every a in 0..labels.size {
    every b in 0..labels.size {
      if labels[a] == labels[b] and other_labels[a] != other_labels[b] {
        any members in result { members.has(a) }
      }
    }
  }

  List
    .filled_by(labels.size, at => at)
    .group_by(at => labels[at])
    .values()
    .filter(members => members.any(at => other_labels[at] != other_labels[members[0]]))
}
