import ./oak_bank { marking }

test "an even split comes first, and a tree that everyone cut ties with one that everyone kept" {
  plans = [marking([1, 2, 4]), marking([1, 2, 4]), marking([1, 2]), marking([1, 7])]
  expect most_divided_first(oak_bank.stand(), plans)
      .map(it => Text("{it.tree.number}: {it.cut}-{it.kept}"))
    == ["4: 2-2", "2: 3-1", "7: 1-3", "1: 4-0", "3: 0-4"]
}

test "with no plans, no tree is divided" {
  expect most_divided_first(oak_bank.stand(), []).map(it => it.minority()) == [0, 0, 0, 0, 0]
}

test "trees that tie go by number, whatever order they came in" {
  splits = most_divided_first(oak_bank.stand().reversed(), [marking([3, 7]), marking([2])])
  expect splits.map(it => Int(it.tree.number)) == [2, 3, 7, 1, 4]
}

test "the most starred come first, then ties by number, and then the forester's alone" {
  plans = [marking([4], starred: [7, 3]), marking([], starred: [7, 2]), marking([3])]
  splits = most_divided_first(oak_bank.stand(), plans)
  expect most_starred_first(splits, Set.of([1, 3]))
      .map(it => Text("{it.tree.number}: {it.starred}"))
    == ["7: 2", "2: 1", "3: 1", "1: 0"]
}
