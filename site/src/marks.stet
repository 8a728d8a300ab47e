// What a plan does with each tree.
import ../../share/mark { Mark }
import ../../share/thinning { Marking }
import ../../src/plans { Plan }

pub fn mark_on(plan: Plan, number: Int) -> Mark { Mark(number, plan.cut, plan.starred) }

pub fn marking_of(plan: Plan) -> Marking { Marking { cut: plan.cut, starred: plan.starred } }
