// Where a trainee's plan differs from the forester's. The page and the server both use this, so a
// plan's Outcome agrees with the list of trainees.
import fields
import ./mark { Mark }
import ./thinning { Marking }
import ./tree { Tree }

pub data Difference { tree: Tree, trainee: Mark, forester: Mark }

pub Difference is fields.Fields

// In the order of `stand`. It's none if the forester hasn't marked any trees.
pub fn differences(stand: [Tree], trainee: Marking, forester: Marking) -> List<Difference>? {
  if forester.cut.is_empty() and forester.starred.is_empty() { return none }
  stand
    .map(tree => Difference {
      tree,
      trainee: Mark(tree.number, trainee.cut, trainee.starred),
      forester: Mark(tree.number, forester.cut, forester.starred),
    })
    .filter(difference => difference.trainee != difference.forester)
}
