import ./helpers { clear_name, style_with }

fn is_unclear(text: Str, exceptions: Str = "") -> Bool {
  clear_name(text, style_with(exceptions)) is none
}

test "a third or later word may be letters if it begins with two capitals or has a period inside" {
  expect is_unclear(each("Mary Ann SMITH", "Smith, John AJ", "SMITH, JOHN Paul (KC)"))
  expect is_unclear(each("Mary Ann St.Clair", "helen price m.sc.", "Helen Price, Dr.Phil."))
  expect not is_unclear(each("Helen PRICE", "Mary St.Clair", "Dr Price FRCS"))
  expect not is_unclear("HELEN PRICE, BSC", "Helen Price")
  expect not is_unclear(each("Smith, John A.B.", "Ann Lee J.-P.", "Jo Ann O'NEIL", "Jo Ann McCOY"))
}

test "a late word may be letters if it ends in a lone capital, and so may two moved abbreviations" {
  expect is_unclear(each("Jo Lee EdD", "Jo Lee, B. Ed.")) and is_unclear("Jo Lee, EdD", "EdD")
  expect not is_unclear("Jo Lee EdD", "EdD")
  expect not is_unclear(
    each("Smith, John A. B.", "Jo Ann B. St. Clair", "Jo Ann Lee-B", "Lee, JoAnn")
  )
}

test "titles, particles and suffixes aren't counted, and nor are their small letters" {
  expect not is_unclear(each("Dr Helen PRICE", "Dr.Helen PRICE", "Price, Helen, MRS"))
  expect not is_unclear(each("Anna Van Der BERG", "Berg, Anna VAN DER", "van Dijk, AJ"))
  expect not is_unclear(each("Smith, Jr., AJ", "Jo Lee III", "Jo Lee Jr.PhD", "Jo Lee M.D."))
  expect not is_unclear(each("Mr.JOHN PAUL SMITH", "JOHN PAUL de SILVA", "JOHN PAUL SMITH, PhD"))
}

test "a title, a particle or a suffix is counted where it's read as a name" {
  expect is_unclear(each("Helen Lord KC", "Tom Senior KC", "Al Green KC", "Le, Minh KC"))
  expect is_unclear("Al Green, KC") and not is_unclear(each("al Haddad, AJ", "Van Dyke, AJ"))
  expect is_unclear("Minh Le KC") and not is_unclear(each("Jean le BLANC", "Le Blanc, AJ"))
  expect is_unclear("Jo Lee, MS, RN") and not is_unclear("Jo Lee, Ms")
  expect not is_unclear("Ruiz Gil, MS Ana", "Ruiz Gil")
}

test "an exception settles a word's capitals" {
  expect not is_unclear(each("Helen Price BSC", "Helen Price (BSc)", "Jo Lee BSc(Hons)"), "BSc")
  expect not is_unclear("Dr John Smith XI", each("XI", "Smith XI", "Dr. John Smith XI"))
  expect not is_unclear("Smith, John DESHAWN", each("DeShawn", "John DeShawn Smith"))
  expect is_unclear(each("Helen Price BSc KC", "Helen Price BSc-KC"), "BSc")
  expect is_unclear("John Smith XI", "Louis XI")
}

test "an exception doesn't let letters be moved or split" {
  expect is_unclear("Price, Helen BSc", "BSc")
  expect is_unclear("Helen Price M.Sc.", "M.Sc.")
}

test "letters aren't moved in front of two words that are listed together" {
  letters = each("KC", "BSc", "EdD", "M.Sc.", "M. Sc.", "Ph. D.", "(BSc)", "DO")
  expect is_unclear("Helen Price, {letters}", "Helen Price")
}
