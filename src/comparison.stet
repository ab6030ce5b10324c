// Runs the old cleaner over the contacts, and finds how its duplicate groups differ from the new.
import ./grouping { Grouping, have_different_suffixes }
import ./groups
import ./old_cleaner { OldCleaner }
import ./tidying { Outcome }

// The first four lists have an item for each contact. A merge or a split holds contacts' positions.
pub data Comparison {
  old_spellings: List<Text>,
  outcomes: List<Outcome>,
  old_labels: List<Int>,
  new_labels: List<Int>,
  merges: List<List<Int>>,  // new groups whose members weren't all together before
  splits: List<List<Int>>,  // old groups whose members aren't all together now
}

spec fn Comparison.would_join(self, a: Int, b: Int) -> Bool {
  @old_labels.get(a) != @old_labels.get(b) and @new_labels.get(a) == @new_labels.get(b)
}

spec fn Comparison.would_part(self, a: Int, b: Int) -> Bool {
  @old_labels.get(a) == @old_labels.get(b) and @new_labels.get(a) != @new_labels.get(b)
}

pub fn compare(grouped: Grouping) -> Comparison {
  spec contacts = grouped.contacts
  claim result.outcomes.size == contacts.size and result.new_labels.size == contacts.size
  claim result.old_spellings.size == contacts.size and result.old_labels.size == contacts.size

  // The old spellings and groups are the old cleaner's, for the names as they were typed.
  claim any OldCleaner.clean_all(typed) returned answers {
    typed == contacts.map(contact => contact.name)
      and result.old_spellings == answers.map(answer => answer.spelling)
      and every a, first in answers {
        every b, second in answers {
          (result.old_labels[a] == result.old_labels[b])
            == (a == b or (first.key != "" and first.key == second.key))
        }
      }
  }

  // The new ones are the new cleaner's, with the office's decisions.
  claim result.outcomes == grouped.outcomes and result.new_labels == grouped.labels

  // **A confirmed spelling is kept letter for letter.**
  claim every at, contact in contacts {
    if contact.is_confirmed { result.outcomes[at].spelling == contact.name }
  }

  // **Two contacts with different generational suffixes are never put in one group,** and so they
  // are never in one merge.
  claim every a in 0..contacts.size {
    every b in 0..contacts.size {
      if have_different_suffixes(contacts[a], contacts[b], grouped.style) {
        result.new_labels[a] != result.new_labels[b]
      }
    }
  }

  claim every members in result.merges {
    every a in members {
      every b in members {
        not have_different_suffixes(contacts[a], contacts[b], grouped.style)
      }
    }
  }

  // **Every group that would merge or split is found.** Nobody gains or loses a duplicate unseen.
  claim every a in 0..contacts.size {
    every b in 0..contacts.size {
      (if result.would_join(a, b) {
        any members in result.merges { members.has(a) and members.has(b) }
      })
        and if result.would_part(a, b) {
          any members in result.splits { members.has(a) and members.has(b) }
        }
    }
  }

  // **No other group is.** A merge is a whole new group, and a split is a whole old one.
  claim groups.are_whole_groups(result.merges, result.new_labels)
  claim groups.are_whole_groups(result.splits, result.old_labels)
  claim every members in result.merges {
    any a in members { result.would_join(a, members[0]) }
  }

  claim every members in result.splits {
    any a in members { result.would_part(a, members[0]) }
  }

  claim groups.has_no_repeats(result.merges) and groups.has_no_repeats(result.splits)

  cleaned = OldCleaner.clean_all(grouped.contacts.map(contact => contact.name))
  old_labels =
    groups.label_by(cleaned.map(each => if each.key == "" { none } else { some(each.key) }))

  Comparison {
    old_spellings: cleaned.map(each => each.spelling),
    outcomes: grouped.outcomes,
    old_labels,
    new_labels: grouped.labels,
    merges: groups.divided(grouped.labels, old_labels),
    splits: groups.divided(old_labels, grouped.labels),
  }
}
