expect label_by<Int>([7, 8, none, 7, none, 8]) == [0, 1, 2, 0, 4, 1]
expect label_linked(6, [(4, 3), (5, 1), (3, 5), (4, 1)]) == [0, 1, 2, 1, 1, 1]

test "a group can lose one member and gain another" {
  before = [0, 0, 2, 3, 3]
  after = [0, 1, 1, 3, 3]
  expect divided(before, after) == [[0, 1]]
  expect divided(after, before) == [[1, 2]]
}

type Label = Int where 0 <= it < 4

test "each divided group is listed once, in the order of their first members" (
  pairs: List<(Label, Label)>,
) {
  var expected = List<List<Int>>()
  for first, (label, other_label) in pairs {
    members = List.filled_by(pairs.size, at => at).filter(at => pairs[at].0 == label)
    if members[0] == first and members.any(at => pairs[at].1 != other_label) {
      expected.push(members)
    }
  }

  expect divided(pairs.map(pair => Int(pair.0)), pairs.map(pair => Int(pair.1))) == expected
}
