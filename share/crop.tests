import ./oak_bank { marking, placed }

// Trees 2 and 5 are just near enough to tree 1. Tree 3 is just too far, and tree 4 just too thin.
fn near_misses() -> List<Tree> {
  [
    placed(1, 40, 0, 0),
    placed(2, 20, 6, 0),
    placed(3, 20, 0, 6.01),
    placed(4, 19.9, -1, 0),
    placed(5, 40, -4.8, -6.4),
  ]
}

fn crop_tree(number: Int, cut: [Int]) -> CropTree {
  CropTree(near_misses()[number - 1], Thinning(near_misses(), marking(cut), :metric))
}

fn competitors_of(number: Int) -> List<Int> {
  crop_tree(number, [5]).competitors().map(it => Int(it.number))
}

test "a competitor's size and distance are compared exactly, with their limits included" {
  expect competitors_of(1) == [2, 5] and competitors_of(4) == [1]
}

test "in inches and feet, 16 in and 8 in reach 20 ft" {
  crop = placed(1, 16, 0, 0)
  expect competes(placed(2, 8, 20, 0), crop, :us) and competes(placed(2, 8, -12, 16), crop, :us)
  expect not competes(placed(2, 8, 0, 20.01), crop, :us)
}

test "the largest trees can be in opposite corners of the largest plot" {
  expect not competes(placed(2, 999, 5_000, 5_000), placed(1, 999, -5_000, -5_000), each(Units.all))
}

test "a release goes by basal area, and a tree that's already free has none" {
  expect [crop_tree(1, [3, 4]), crop_tree(1, [2]), crop_tree(1, [5]), crop_tree(1, [2, 5])].map(
    it => it.release() else -1
  ) == [0, 200, 800, 1_000]
  expect crop_tree(3, [1]).is_free() and crop_tree(3, [1]).release() is none
}
