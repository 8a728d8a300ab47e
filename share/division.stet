// How a class divided over each tree.
import ./thinning { Marking }
import ./tree { Tree }

// How many of the class's plans cut a tree, and how many kept it. Some of those may have starred
// it.
pub data Split { tree: Tree, cut: Size, kept: Size, starred: Size }

// The larger the losing side, the more the tree divided the class.
pub fn Split.minority(self) -> Size { min(@cut, @kept) }

fn Split.new(tree: Tree, plans: [Marking]) -> Split {
  cut = plans.count(plan => plan.cut.has(tree.number))
  Split {
    tree,
    cut,
    kept: plans.size - cut,
    starred: plans.count(plan => plan.starred.has(tree.number)),
  }
}

pub fn most_divided_first(stand: [Tree], plans: [Marking]) -> List<Split> {
  claim is_permutation(result, stand.map(tree => Split(tree, plans)))
  claim is_permutation(result.map(split => split.tree), stand)

  // For every tree, each plan is counted once, as cutting it or as keeping it.
  claim every split in result {
    split.cut == plans.count(plan => plan.cut.has(split.tree.number))
      and split.cut + split.kept == plans.size
  }

  claim every split in result {
    split.starred == plans.count(plan => plan.starred.has(split.tree.number))
  }

  // No tree comes after one that was further from an even split.
  claim every i in 1..result.size {
    (result[i - 1].cut - result[i - 1].kept).abs() <= (result[i].cut - result[i].kept).abs()
  }

  // Trees that tie go by number.
  claim every i in 1..result.size {
    (first, next) = (result[i - 1], result[i])
    if (first.cut - first.kept).abs() == (next.cut - next.kept).abs() {
      first.tree.number <= next.tree.number
    }
  }

  stand.map(tree => Split(tree, plans)).sorted_by(split => (-split.minority(), split.tree.number))
}

// The trees that anyone in the class starred, or that the forester did.
pub fn most_starred_first(splits: [Split], starred_by_forester: Set<Int>) -> List<Split> {
  claim is_permutation(
    result,
    splits.filter(split => split.starred > 0 or starred_by_forester.has(split.tree.number)),
  )

  // The most starred come first, and trees that tie go by number.
  claim every i in 1..result.size {
    (first, next) = (result[i - 1], result[i])
    first.starred > next.starred
      or (first.starred == next.starred and first.tree.number <= next.tree.number)
  }

  splits
    .filter(split => split.starred > 0 or starred_by_forester.has(split.tree.number))
    .sorted_by(split => (-split.starred, split.tree.number))
}
