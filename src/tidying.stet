// Decides the spelling that a name has in the tidied list.
import ./generations
import ./house_style { HouseStyle }
import ./letters
import ./parser
import ./spelling

// Why a name has the spelling that it does. The last two are left as they were typed.
pub type Basis = tidied | confirmed | unclear

pub data Outcome { spelling: Text, basis: Basis }

pub fn tidy(typed: Str, is_confirmed: Bool, style: HouseStyle) -> Outcome {
  // **A confirmed spelling is kept letter for letter.**
  claim if is_confirmed { result.spelling == typed }
  claim (result.basis is :confirmed) == is_confirmed
  claim if result.basis is :unclear { result.spelling == typed }

  // **Tidying never adds, drops or swaps a letter.**
  claim letters.are_same(typed, result.spelling)

  // Tidying doesn't drop or change a generational suffix.
  claim if generations.are_kept(typed, result.spelling, style) returns is_kept { is_kept }

  if is_confirmed { return Outcome { spelling: typed, basis: :confirmed } }

  // Moving the family name to the end can change how it reads. In "M.D., John Paul", it would
  // turn into a degree. So a new spelling is only used if it survives a second reading.
  if respell(typed, style) is some(spelling)
      and respell(spelling, style) == spelling
      and generations.are_kept(typed, spelling, style)
      and letters.are_kept(typed, spelling) {
    return Outcome { spelling, basis: :tidied }
  }

  Outcome { spelling: typed, basis: :unclear }
}

// **Tidying an already tidy name changes nothing,** whether or not its owner has since confirmed
// it.
pub proof fn tidying_twice(typed: Str, is_confirmed: Bool, style: HouseStyle) {
  claim if tidy(typed, false, style) returns once {
    if tidy(once.spelling, is_confirmed, style) returns twice { twice.spelling == once.spelling }
  }
}

fn respell(text: Str, style: HouseStyle) -> Text? {
  name = parser.parse(text, style) catch _ { return none }
  style.exceptions.apply(spelling.of(name))
}
