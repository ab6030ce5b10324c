// Writes the list that the office keeps: the contact file, with its names tidied.
import ./contacts { ContactList, cell_under, cells }
import ./house_style { HouseStyle }
import ./letters
import ./tidying

// True if `output` has every cell of `input`, apart from the names that aren't confirmed.
pub spec fn only_changes_unconfirmed_names(input: [u8], output: [u8]) -> Bool {
  before = cells(input)
  after = cells(output)
  contacts.differ_only_in_names(before, after) and every row in 0..before.size {
    if contacts.is_confirmed_row(before, row) { after[row] == before[row] }
  }
}

pub fn write(list: ContactList, style: HouseStyle) -> Text {
  // **A confirmed spelling is kept letter for letter,** and so is every cell that isn't a name.
  claim only_changes_unconfirmed_names(list.source, result)

  // Each row gets the new cleaner's spelling of its own name, so **no letter of it is lost.**
  claim every at, contact in list.contacts {
    if tidying.tidy(contact.name, contact.is_confirmed, style) returns outcome {
      cell_under(cells(result), "name", at + 1) is some(cell)
        and cell == outcome.spelling
        and letters.are_same(contact.name, outcome.spelling)
    }
  }

  list.respelled(contact => tidying.tidy(contact.name, contact.is_confirmed, style).spelling)
}
