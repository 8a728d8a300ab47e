// What a plan does with each tree.
import ../../share/mark { Mark }
import ../../share/thinning { Marking }
import ../../share/tree { TreeNumber }
import ../../src/plans { Plan }

// One press says all that the tree should now be, so the last on a tree stands for any earlier.
pub data Tick { number: TreeNumber, mark: Mark }

pub fn mark_on(plan: Plan, number: Int) -> Mark { Mark(number, plan.cut, plan.starred) }

pub fn marking_of(plan: Plan) -> Marking { Marking { cut: plan.cut, starred: plan.starred } }
