// Where a trainee's plan differs from the forester's. The page and the server both use this, so a
// plan's Outcome agrees with the list of trainees.
import fields
import ./mark { Mark }
import ./thinning { Marking }
import ./tree { Tree }

pub data Difference { tree: Tree, trainee: Mark, forester: Mark }

pub Difference is fields.Fields

// This and the claims below don't call `Mark.new`, so that a slip there can't change the rule.
pub spec fn is_marked(plan: Marking, number: Int, mark: Mark) -> Bool {
  match mark {
    :cut => plan.cut.has(number)
    :crop => plan.starred.has(number) and not plan.cut.has(number)
    :kept => not plan.starred.has(number) and not plan.cut.has(number)
  }
}

pub spec fn differ_on(one: Marking, other: Marking, number: Int) -> Bool {
  any mark: Mark {
    is_marked(one, number, mark) and not is_marked(other, number, mark)
  }
}

// In the order of `stand`. It's none if the forester hasn't marked any trees.
pub fn differences(stand: [Tree], trainee: Marking, forester: Marking) -> List<Difference>? {
  claim (result is none) == (forester.cut.size == 0 and forester.starred.size == 0)

  // A tree is listed just if the plans mark it differently, and then once.
  claim if result is some(listed) {
    listed.map(it => it.tree) == stand.filter(tree => differ_on(trainee, forester, tree.number))
  }

  // Nobody is shown with a mark that they didn't make, and no row has the same mark twice.
  claim if result is some(listed) {
    every it in listed {
      is_marked(trainee, it.tree.number, it.trainee)
        and is_marked(forester, it.tree.number, it.forester)
        and it.trainee != it.forester
    }
  }

  if forester.cut.is_empty() and forester.starred.is_empty() { return none }
  stand
    .map(tree => Difference {
      tree,
      trainee: Mark(tree.number, trainee.cut, trainee.starred),
      forester: Mark(tree.number, forester.cut, forester.starred),
    })
    .filter(difference => difference.trainee != difference.forester)
}
