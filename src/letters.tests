expect caseless_runs(" O'NEIL-Zoë,3rd 山田") == ["o", "neil", "zoe\u{308}", "3rd", "山田"]

test "capitals, spaces, punctuation and the order of the words may change" {
  expect are_kept("SMITH - JONES ,dr ann", "Dr. Ann Smith-Jones")
  expect are_kept("JOSE\u{301} D’ANGELO", "José d'Angelo")
  expect are_kept("ΝΊΚΟΣ ΠΑΠΠΆΣ", "Νίκος Παππάς")
  expect are_kept(each("ALİ ılgaz", "ALI\u{307} ILGAZ"), "Ali Ilgaz")
}

test "no letter may be added, dropped, replaced or moved" {
  expect not are_kept("Brian Lee", each("Brian Leee", "Brian Le", "Bryan Lee", "Brain Lee"))
  expect not are_kept("Jon Lean", each("Joan Len", "Jo Nlean", "JonLean", "Jon Le an"))
  expect not are_kept("Jo Jo Lee", each("Jo Lee", "Jo Lee Lee", "Dr. Jo Jo Lee", ""))
  expect not are_kept("Jo Lee 3rd", each("Jo Lee III", "Jo Lee 4rd", "Jo Lee rd"))
}

test "no accent may change, and no letter may become one that only looks or sounds the same" {
  expect not are_kept("Renée", each("Renee", "Rénee", "Renèe", "Rénée"))
  expect not are_kept("Strauß", "Strauss") and not are_kept("Søren", "Soren")
  expect not are_kept("Анна", "Aнна") and not are_kept("Żak", "Zak")
  expect not are_kept("सुनील", "सनील")
}
