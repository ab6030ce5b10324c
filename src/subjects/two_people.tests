// An entry for two people is left as typed.
import /src/helpers { in_each_case }
import /src/tidying { Outcome, tidied }

test "two people with a comma between them aren't made into one" {
  typed = "Mr John Smith, Mrs Mary Smith"
  expect tidied(typed) == Outcome { spelling: typed, basis: :unclear }
}

test "two people with no comma between them aren't made into one" {
  typed = each("Mr or Mrs Smith", "Mr John Smith Mrs Mary Smith")
  expect tidied(typed) == Outcome { spelling: typed, basis: :unclear }
}

test "an entry whose titles show that it's for two people is left as typed" {
  first = each("Mr", "Mrs.", "Miss", "Dr", "Rev")
  second = each("Mr", "Ms", "Mx", "Prof.", "Lady")
  var couples: List<Text> = [
    "{first} John Smith, {second} Mary Smith",
    "{first} Smith, {second} Jones",
    "{first} J van Dijk Jr., {second} M Lee, PhD",
  ]

  if first is not "Dr" | "Rev" and second is not "Prof." | "Lady" {
    couples.append(["{first} {second} Smith", "Smith, {first}, {second}"])
    for between in ["or", "und", "et", "J", "Smith", "John Smith", "van Dijk"] {
      couples.append(["{first} {between} {second} Jones", "Jones, {first} {between} {second} M"])
    }
  }

  for couple in couples {
    for typed in in_each_case(couple) {
      expect tidied(typed) == Outcome { spelling: typed, basis: :unclear }
    }
  }
}

test "one person can have several titles" {
  expect tidied(each("Rev Mr Jo Lee", "Lee, Rev Mr Jo", "Rev Jo Lee, Mr", "Rev Lee, Jo (Mr)"))
    == Outcome { spelling: "Rev. Mr. Jo Lee", basis: :tidied }
}
