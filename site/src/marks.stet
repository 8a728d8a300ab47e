// What a plan does with each tree.
import ../../share/thinning { Marking }
import ../../share/tree { TreeNumber }
import ../../src/plans { Plan }

// A crop tree is kept too.
pub table Mark | label: Str {
  kept         | "Keep"
  cut          | "Cut"
  crop         | "Crop"
}

// Pressing a tree's box or star again takes that mark back.
pub fn Mark.after_pressing(self, pressed: Mark) -> Mark {
  if self == pressed { :kept } else { pressed }
}

// One press says all that the tree should now be, so the last on a tree stands for any earlier.
pub data Tick { number: TreeNumber, mark: Mark }

pub fn mark_on(plan: Plan, number: Int) -> Mark {
  if plan.cut.has(number) { :cut } else if plan.starred.has(number) { :crop } else { :kept }
}

pub fn marking_of(plan: Plan) -> Marking { Marking { cut: plan.cut, starred: plan.starred } }
