// Runs the new cleaner over the contacts, and groups them as their names and the decisions say.
import ./contacts { Contact }
import ./decisions { Decisions }
import ./duplicates
import ./generations { Generations }
import ./groups
import ./house_style { HouseStyle }
import ./linking
import ./tidying { Outcome }
import ./vocabulary { Generation }

// Each list has an item for each contact.
pub type Grouping {
  pub readonly contacts: [Contact],
  pub readonly outcomes: List<Outcome>,
  pub readonly unconfirmed: List<Outcome>,  // what's compared: each outcome if it weren't confirmed
  pub readonly generations: List<Generations>,
  pub readonly matches: List<Int>,  // the same for names that match
  pub readonly labels: List<Int>,   // the same for the members of a group
  pub readonly decisions: Decisions,
  pub readonly style: HouseStyle,
}
  claim @outcomes.size == @contacts.size and @labels.size == @contacts.size

  // **Contacts marked `different` are never in one group, and those marked `same` always are.**
  claim groups.are_apart(@decisions.different, @labels)
  claim groups.are_together(@decisions.same, @labels)

  // **A confirmed spelling is kept letter for letter.**
  claim every at, contact in @contacts {
    if contact.is_confirmed { @outcomes[at].spelling == contact.name }
  }

  // **Two contacts with different generational suffixes are never put in one group,** whatever the
  // decisions are.
  claim every a in 0..@contacts.size {
    every b in 0..@contacts.size {
      if have_different_suffixes(@contacts[a], @contacts[b], @style) { @labels[a] != @labels[b] }
    }
  }

pub spec fn have_different_suffixes(a: Contact, b: Contact, style: HouseStyle) -> Bool {
  not generations.written_in(a.name, style).is_empty()
    and not generations.written_in(b.name, style).is_empty()
    and generations.written_in(a.name, style) != generations.written_in(b.name, style)
}

// True if one name has a word such as Jr., and the other has one such as Sr. and none that could
// mean Jr. This only looks at the words, wherever they stand, and not at what the parser reads.
spec fn plainly_differ(a: Contact, b: Contact, first: Generation, second: Generation) -> Bool {
  generations.surely_says(a.name, first)
    and generations.surely_says(b.name, second)
    and not generations.may_say(b.name, first)
}

spec fn share_no_generation(a: Contact, b: Contact) -> Bool {
  every generation: Generation {
    not (generations.may_say(a.name, generation) and generations.may_say(b.name, generation))
  }
}

// The parser can't get such a pair into a group, by misreading their names or giving up on them.
// Listing that word as a title can't either, unless they share another, as "Sr. Jo Lee Jr." and
// "Jo Lee Jr." do.
pub proof fn plain_suffixes_count(
  a: Contact,
  b: Contact,
  first: Generation,
  second: Generation,
  style: HouseStyle,
) {
  claim if generations.of(a.name, style) returns _ {
    if generations.of(b.name, style) returns _ {
      if plainly_differ(a, b, first, second)
          and (not style.titles.may_mean(first) or share_no_generation(a, b)) {
        have_different_suffixes(a, b, style)
      }
    }
  }

  if generations.of(a.name, style) returns own {
    if own.written() is [generation, ..] { prove generations.may_say(a.name, generation) }
  }
}

pub fn of(contacts: [Contact], style: HouseStyle, decisions: Decisions) -> Grouping {
  from contacts
  claim if succeeds {
    result.contacts == contacts
      and result.decisions == decisions
      and identical(result.style, style)
      and every at, contact in contacts {
        result.outcomes[at] == tidying.tidy(contact.name, contact.is_confirmed, style)
      }
  }

  // The names that match are found among the tidied names, and linked as the decisions say.
  // **Confirming a spelling never changes which contacts are grouped,** since neither step is given
  // anything that depends on it.
  claim if succeeds {
    any duplicates.label(tidied, said, used_style) returned matched {
      tidied == contacts.map(contact => tidying.tidy(contact.name, false, style).spelling)
        and said == tidied.map(name => generations.of(name, style))
        and identical(used_style, style)
        and any linking.label(given, compared, decided) returned linked {
          given == matched and compared == said and decided == decisions and linked == result.labels
        }
    }
  }

  unconfirmed = contacts.map(contact => tidying.tidy(contact.name, false, style))
  outcomes = List.filled_by(contacts.size, at => if contacts[at].is_confirmed {
    tidying.tidy(contacts[at].name, true, style)
  } else {
    unconfirmed[at]
  })

  spellings = unconfirmed.map(outcome => outcome.spelling)
  found = spellings.map(spelling => generations.of(spelling, style))

  // Tidying kept each typed name's generations, so those that differed still do.
  prove every at, contact in contacts {
    generations.written_in(contact.name, style).is_empty()
      or generations.written_in(contact.name, style) == found[at].written()
  }

  prove every a in 0..contacts.size {
    every b in 0..contacts.size {
      if have_different_suffixes(contacts[a], contacts[b], style) {
        linking.differ(found[a], found[b])
      }
    }
  }

  matches = duplicates.label(spellings, found, style)
  labels = linking.label(matches, found, decisions)
  Grouping {
    contacts,
    outcomes,
    unconfirmed,
    generations: found,
    matches,
    labels,
    decisions,
    style,
  }
}

pub fn Grouping.spellings(self) -> List<Text> { @outcomes.map(outcome => outcome.spelling) }
