import ./helpers { clear_name }

// Shows a name as "titles|given|family|suffixes".
fn parts(text: Str) -> Text {
  name = clear_name(text) else return "unclear"
  [name.titles, name.given, name.family, name.suffixes.map(suffix => suffix.spelling)]
    .map(part => part.join(" "))
    .join("|")
}

test "names in their usual order" {
  expect parts("Cher") == "||Cher|"
  expect parts("prof dr Mary Ann Smith-Jones") == "Prof. Dr.|Mary Ann|Smith-Jones|"
  expect parts("Anna van der Berg") == "|Anna|van der Berg|"
  expect parts("Ian Mc Donald") == "|Ian|Mc Donald|"
  expect parts("Van Morrison") == "|Van|Morrison|"
  expect parts("Mr van Dijk") == "Mr.||van Dijk|"
  expect parts("José Ortega y Gasset") == "|José|Ortega y Gasset|"
  expect parts("John Smith, jr, phd") == "|John|Smith|Jr. PhD"
  expect parts("John Smith iii Esq") == "|John|Smith|III Esq."
}

test "names with the family name first" {
  expect parts("Smith, Dr. John") == "Dr.|John|Smith|"
  expect parts(each("Berg, Anna van der", "van der Berg, Anna")) == "|Anna|van der Berg|"
  expect parts(each("Smith Jr., John", "Smith, Jr., John", "Smith, John, Jr.", "Smith, John Jr"))
    == "|John|Smith|Jr."
}

test "a last word that follows two others can be a title" {
  expect parts(each("Jo Lee dr", "Lee, Jo Dr.", "Jo Lee (Dr.)", "Jo Lee (Dr).")) == "Dr.|Jo|Lee|"
  expect parts("Rev Jo Lee III (Dr)") == "Rev. Dr.|Jo|Lee|III"
  expect parts("Mary Miss") == "|Mary|Miss|"
  expect parts("Lee (Mrs)") == "|Lee|(Mrs)|"
  expect parts("Jo Lee Lady") == "|Jo Lee|Lady|"
  expect parts("Jo Lee [Dr]") == "|Jo Lee|[Dr]|"
  expect parts("Jo Lee (née Miss)") == "|Jo Lee|(née Miss)|"
}

test "a title that's typed last is unclear if it may be letters" {
  expect parts(each("Helen Price MS", "Price, Helen MRS", "Helen Price (DR)")) == "unclear"
  expect parts("Helen Price BSc (Mrs)") == "unclear"
}

test "a word that may be a title or a suffix can also be a name" {
  expect parts("Lord, Jack") == "|Jack|Lord|"
  expect parts("Tom Senior") == "|Tom|Senior|"
  expect parts("Tom Hill Senior") == "|Tom|Hill|Senior"
  expect parts("Alvarez, Junior") == "|Junior|Alvarez|"
  expect parts("Smith, J.R.") == "|J.R.|Smith|"
  expect parts("Smith, M.D.") == "|M.D.|Smith|"
  expect parts("Smith, John V") == "|John V|Smith|"
  expect parts("Smith, John, V") == "|John|Smith|V"
  expect parts("Peter Paul Mba") == "|Peter Paul|Mba|"
  expect parts("Nguyen Thi Vi") == "|Nguyen|Thi|Vi"
}

test "what isn't plainly one person's name is unclear" {
  expect parts(each("", " , ", "???", "Jr.", "Dr. Jr.", "Smith, John, Mary")) == "unclear"
  expect parts(each("Mr and Mrs Lee", "Al & Jo Lee", "The Lees", "jo@example.org")) == "unclear"
  expect parts(each("John Jr. Smith", "John Smith - III", "Sr. Maria Lopez")) == "unclear"
  expect parts(each("John Smith, FRCS", "John Smith, J.D.", "Dr. Smith, MD")) == "unclear"
  expect parts("Jo\u{1b}[2J Lee") == "unclear"
}

test "any text can be read, and a name always has a family name" (text: Text) {
  if clear_name(text) is some(name) { expect not name.family.is_empty() }
}
