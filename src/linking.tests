const plain = Generations {}
const junior = Generations { suffixes: [:junior] }
const senior = Generations { suffixes: [:senior] }

fn label_plain(matches: [Int], decisions: Decisions) -> List<Int> {
  label(matches, matches.map(_ => plain), decisions)
}

test "everyone who's linked by names or by same is one group" {
  expect label_plain([0, 1, 0, 1, 4], Decisions {}) == [0, 1, 0, 1, 4]
  expect label_plain([0, 1, 0, 1, 4], Decisions { same: [(3, 2)] }) == [0, 0, 0, 0, 4]
}

test "in a group that would hold a different pair, only same counts" {
  decisions = Decisions { same: [(2, 3)], different: [(0, 1)] }
  expect label_plain([0, 0, 0, 3, 3, 5, 5], decisions) == [0, 1, 2, 2, 4, 5, 5]
}

test "a different pair that nothing links parts nobody" {
  expect label_plain([0, 0, 2, 2], Decisions { different: [(1, 2)] }) == [0, 0, 2, 2]
}

test "having no suffix clashes with nothing, but two suffixes do" {
  matches = [0, 0, 2, 3, 2]
  suffixes = [plain, plain, junior, senior, junior]
  expect label(matches, suffixes, Decisions { same: [(0, 2)] }) == [0, 0, 0, 3, 0]
  expect label(matches, suffixes, Decisions { same: [(0, 2), (1, 3)] }) == [0, 1, 0, 1, 4]
}

test "same can't link a clash, even through others" {
  chain: List<Pair> = [(0, 1), (1, 2)]
  expect label([0, 1, 2], [junior, plain, senior], Decisions { same: chain }) fails Clash {
    pair: (0, 2),
    reason: :other_suffixes,
  }

  expect label_plain([0, 1, 2], Decisions { same: chain, different: [(2, 0)] }) fails Clash {
    pair: (2, 0),
    reason: :marked_different,
  }
}
