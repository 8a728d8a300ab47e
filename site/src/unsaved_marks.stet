// The marks that wait on this device. There's often no signal in the woods, so each mark shows at
// once, and stays here until the server has saved it or refused it, or the person discards it.
// sending.stet sends them, and unsaved_notice.stet asks about those that are stuck.
//
// Three controls wait for these, and each asks a different question:
// - Renumbering or deleting a tree waits while `has_any`.
// - Closing waits while `would_change`.
// - Finishing only waits while `unsaved_notice.has_stuck_marks`.
import json { Json }
import storage
import ../../share/mark { Mark }
import ../../share/tree { TreeNumber }
import ../../src/exercises { Exercise }
import ../../src/plans { Plan }
import ./marks { mark_on }

// Phones still hold what earlier releases stored, so this keeps its fields and its slot's name.
// That's why the mark is two booleans: there was only `is_cut` until stars came. Read it with
// `mark()`.
pub type UnsavedMark {
  pub readonly serial: Int,  // This tells it from a later mark on the same tree.
  pub readonly exercise_id: Text,
  pub readonly number: TreeNumber,
  is_cut: Bool,
  is_crop: Bool = false,
}

pub UnsavedMark is Json

pub fn UnsavedMark.mark(self) -> Mark {
  if @is_cut { :cut } else if @is_crop { :crop } else { :kept }
}

pub fn UnsavedMark.is_in(self, plan: Plan) -> Bool { @mark() == mark_on(plan, @number) }

fn UnsavedMark.is_on(self, exercise_id: Str, number: TreeNumber) -> Bool {
  @exercise_id == exercise_id and @number == number
}

// A mark says all that its tree should now be, so this has just the latest for each tree.
live stored = storage.slot("unsaved ticks", List<UnsavedMark>(), area: :unsent)

pub fn remember(exercise_id: Text, number: TreeNumber, mark: Mark) -> UnsavedMark {
  (is_cut, is_crop) = (mark is :cut, mark is :crop)
  unsaved = UnsavedMark { serial: Random.below(1 << 50), exercise_id, number, is_cut, is_crop }
  @stored.change(all => {
    all.retain(other => not other.is_on(exercise_id, number))
    all.push(unsaved)
  })

  unsaved
}

pub fn forget(unwanted: [UnsavedMark]) {
  claim never uses Server  // So it needs no signal, and changes no saved plan.

  serials = Set.of(unwanted.map(it => it.serial))
  @stored.change(all => all.retain(it => not serials.has(it.serial)))
}

// Forgets a mark, and puts back any that it had replaced.
pub fn undo(unsaved: UnsavedMark, replaced: UnsavedMark?) {
  forget([unsaved])
  if replaced is some(earlier) { @stored.change(all => all.push(earlier)) }
}

// It's false once the mark has been forgotten, or a later one has taken its place.
pub fn is_waiting(unsaved: UnsavedMark) -> Bool { @stored.value.has(unsaved) }

pub fn on_tree(exercise_id: Str, number: TreeNumber) -> UnsavedMark? {
  copy @stored.value.first_where(it => it.is_on(exercise_id, number))
}

pub fn in_exercise(exercise_id: Str) -> List<UnsavedMark> {
  @stored.value.filter(it => it.exercise_id == exercise_id)
}

// This counts a mark that's still being sent, and one that matches the saved plan. Either would go
// to whichever tree next had its number.
pub fn has_any(exercise_id: Str) -> Bool { @stored.value.any(it => it.exercise_id == exercise_id) }

// The plan as this device shows it. Once the exercise has closed, only what was saved counts.
pub fn applied_to(take plan: Plan, exercise: Exercise) -> Plan {
  if exercise.stage is :closed { return plan }
  for unsaved in @stored.value {
    if unsaved.exercise_id != exercise.id { continue }
    (number, mark) = (unsaved.number, unsaved.mark())
    if mark is :cut { plan.cut.add(number) } else { plan.cut.swap_remove(number) }
    if mark is :crop { plan.starred.add(number) } else { plan.starred.swap_remove(number) }
  }

  plan
}

// This counts a mark that's still being sent, which closing could overtake. It leaves out one that
// matches the saved plan, since losing that loses nothing.
pub fn would_change(saved: Plan, exercise: Exercise) -> Bool {
  applied_to(saved, exercise) != saved
}
