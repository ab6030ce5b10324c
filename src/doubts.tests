import ./parser

fn doubt_about(text: Str) -> Doubt? {
  _ = parser.parse(text, HouseStyle.built_in()) catch doubt { return doubt }
  none
}

test "each doubt is given for the name that shows it" {
  (typed, expected) = each(
    ("???", Doubt.no_name),
    ("Dr. Jr.", :no_name),
    ("Al & Jo Lee", :odd_character),
    ("Smith, John, Mary", :too_many_commas),
    ("Mr and Mrs Lee", :odd_word),
    ("John Jr. Smith", :odd_word),
    ("John Smith, FRCS", :degree_after_comma),
    ("Dr Smith, Mrs Jones", :two_people),
    ("Robert Smith (Bob Jr)", :parted_pair),
    ("Smith, John Rev Dr", :title_left_inside),
    ("MS Dhoni", :initials_set_aside),
    ("Senior, John Paul", :family_name_would_be_suffix),
    ("TRAN, THI VI", :vi_in_one_case),
    ("De Silva, M.D.", :given_name_set_aside),
    ("John Smith, Treasurer", :two_names_before_comma),
    ("Helen Price BSc", :unknown_letters),
  )

  expect doubt_about(typed) == expected
}
