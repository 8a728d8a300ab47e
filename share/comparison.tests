import ./oak_bank { marking }

fn listed(trainee: Marking, forester: Marking) -> List<(Int, Mark, Mark)>? {
  found = try differences(oak_bank.stand(), trainee, forester)
  found.map(it => (Int(it.tree.number), it.trainee, it.forester))
}

test "a tree is listed for each pair of marks that aren't the same" {
  plans = [(Mark.kept, marking([7])), (Mark.cut, marking([2, 7])), (Mark.crop, marking([7], [2]))]
  for (trainees_mark, trainee) in plans {
    for (foresters_mark, forester) in plans {
      found = listed(trainee, forester) else panic("the forester cuts tree 7")
      if trainees_mark == foresters_mark {
        expect found.is_empty()
      } else {
        expect found == [(2, trainees_mark, foresters_mark)]
      }
    }
  }
}

test "there's nothing to compare with until the forester cuts or stars a tree" {
  expect listed(marking([2], [1]), marking([])) is none
  expect listed(marking([]), marking([])) is none
  expect listed(marking([]), marking([], [1])) is some([(1, :kept, :crop)])
  expect listed(marking([]), marking([3])) is some([(3, :kept, :cut)])
}
