// Runs both cleaners over the contacts, and finds how their duplicate groups differ.
import ./contacts { Contact }
import ./duplicates
import ./exceptions { Exceptions }
import ./groups
import ./names
import ./old_cleaner { OldCleaner }
import ./tidying { Outcome }
import ./vocabulary { Generation }

// The first four lists have an item for each contact. A merge or a split holds contacts' positions.
pub data Comparison {
  old_spellings: List<Text>,
  outcomes: List<Outcome>,
  old_labels: List<Int>,
  new_labels: List<Int>,
  merges: List<List<Int>>,  // new groups whose members weren't all together before
  splits: List<List<Int>>,  // old groups whose members aren't all together now
}

spec fn Comparison.would_join(self, a: Int, b: Int) -> Bool {
  @old_labels.get(a) != @old_labels.get(b) and @new_labels.get(a) == @new_labels.get(b)
}

spec fn Comparison.would_part(self, a: Int, b: Int) -> Bool {
  @old_labels.get(a) == @old_labels.get(b) and @new_labels.get(a) != @new_labels.get(b)
}

spec fn have_different_suffixes(a: Contact, b: Contact) -> Bool {
  not names.generations(a.name).is_empty()
    and not names.generations(b.name).is_empty()
    and names.generations(a.name) != names.generations(b.name)
}

// True if one name has a word such as Jr., and the other has one such as Sr. and none that could
// mean Jr. This only looks at the words, wherever they stand, and not at what the parser reads.
spec fn plainly_differ(a: Contact, b: Contact, first: Generation, second: Generation) -> Bool {
  names.surely_says(a.name, first)
    and names.surely_says(b.name, second)
    and not names.may_say(b.name, first)
}

// The parser can't get such a pair past `compare`, by misreading their names or giving up on them.
pub proof fn plain_suffixes_count(a: Contact, b: Contact, first: Generation, second: Generation) {
  claim if names.generations(a.name) returns _ {
    if names.generations(b.name) returns _ {
      if plainly_differ(a, b, first, second) { have_different_suffixes(a, b) }
    }
  }
}

pub fn compare(contacts: [Contact], exceptions: Exceptions) -> Comparison {
  claim result.outcomes.size == contacts.size and result.new_labels.size == contacts.size
  claim result.old_spellings.size == contacts.size and result.old_labels.size == contacts.size

  // The old spellings and groups are the old cleaner's, for the names as they were typed.
  claim any OldCleaner.clean_all(typed) returned answers {
    typed == contacts.map(contact => contact.name)
      and result.old_spellings == answers.map(answer => answer.spelling)
      and every a, first in answers {
        every b, second in answers {
          (result.old_labels[a] == result.old_labels[b])
            == (a == b or (first.key != "" and first.key == second.key))
        }
      }
  }

  // The new ones are the new cleaner's, and its duplicates are found among the tidied names.
  claim every at, contact in contacts {
    result.outcomes[at] == tidying.tidy(contact.name, contact.is_confirmed, exceptions)
  }

  claim any duplicates.label(spellings, listed) returned labels {
    spellings == result.outcomes.map(outcome => outcome.spelling)
      and identical(listed, exceptions)
      and labels == result.new_labels
  }

  // **A confirmed spelling is kept letter for letter.**
  claim every at, contact in contacts {
    if contact.is_confirmed { result.outcomes[at].spelling == contact.name }
  }

  // **Two contacts with different generational suffixes are never put in one group,** and so they
  // are never in one merge.
  claim every a in 0..contacts.size {
    every b in 0..contacts.size {
      if have_different_suffixes(contacts[a], contacts[b]) {
        result.new_labels[a] != result.new_labels[b]
      }
    }
  }

  claim every members in result.merges {
    every a in members {
      every b in members { not have_different_suffixes(contacts[a], contacts[b]) }
    }
  }

  // **Every group that would merge or split is found.** Nobody gains or loses a duplicate unseen.
  claim every a in 0..contacts.size {
    every b in 0..contacts.size {
      (if result.would_join(a, b) {
        any members in result.merges { members.has(a) and members.has(b) }
      })
        and if result.would_part(a, b) {
          any members in result.splits { members.has(a) and members.has(b) }
        }
    }
  }

  // **No other group is.** A merge is a whole new group, and a split is a whole old one.
  claim groups.are_whole_groups(result.merges, result.new_labels)
  claim groups.are_whole_groups(result.splits, result.old_labels)
  claim every members in result.merges {
    any a in members { result.would_join(a, members[0]) }
  }

  claim every members in result.splits {
    any a in members { result.would_part(a, members[0]) }
  }

  claim groups.has_no_repeats(result.merges) and groups.has_no_repeats(result.splits)

  cleaned = OldCleaner.clean_all(contacts.map(contact => contact.name))
  old_labels =
    groups.label_by(cleaned.map(each => if each.key == "" { none } else { some(each.key) }))

  outcomes = contacts.map(contact => tidying.tidy(contact.name, contact.is_confirmed, exceptions))
  new_labels = duplicates.label(outcomes.map(outcome => outcome.spelling), exceptions)

  Comparison {
    old_spellings: cleaned.map(each => each.spelling),
    outcomes,
    old_labels,
    new_labels,
    merges: groups.divided(new_labels, old_labels),
    splits: groups.divided(old_labels, new_labels),
  }
}
