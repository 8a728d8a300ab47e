// How a class divided over each tree.
import ./thinning { Marking }
import ./tree { Tree }

// How many of the class's plans cut a tree, and how many kept it.
pub data Split { tree: Tree, cut: Size, kept: Size }

// The larger the losing side, the more the tree divided the class.
pub fn Split.minority(self) -> Size { min(@cut, @kept) }

fn Split.new(tree: Tree, plans: [Marking]) -> Split {
  cut = plans.count(plan => plan.cut.has(tree.number))
  Split { tree, cut, kept: plans.size - cut }
}

pub fn most_divided_first(stand: [Tree], plans: [Marking]) -> List<Split> {
  claim is_permutation(result, stand.map(tree => Split(tree, plans)))
  claim is_permutation(result.map(split => split.tree), stand)

  // For every tree, each plan is counted once, as cutting it or as keeping it.
  claim every split in result {
    split.cut == plans.count(plan => plan.cut.has(split.tree.number))
      and split.cut + split.kept == plans.size
  }

  // No tree comes after one that was further from an even split.
  claim every i in 1..result.size {
    (result[i - 1].cut - result[i - 1].kept).abs() <= (result[i].cut - result[i].kept).abs()
  }

  // Trees that tie go by number.
  claim every i in 1..result.size {
    (first, next) = (result[i - 1], result[i])
    if (first.cut - first.kept).abs() == (next.cut - next.kept).abs() {
      first.tree.number <= next.tree.number
    }
  }

  stand.map(tree => Split(tree, plans)).sorted_by(split => (-split.minority(), split.tree.number))
}
