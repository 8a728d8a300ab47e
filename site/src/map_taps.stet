// Tells a tap that marks a tree on the map from the second half of a double tap, or a double click.
import ../../share/mark { Mark }
import ../../share/tree { TreeNumber }
import ./marks { Tick }
import ./sending
import ./unsaved_marks { UnsavedMark }

pub const double_tap_time = 500ms

// These are events' time stamps.
pub fn is_quick(earlier: F64, later: F64) -> Bool { later - earlier <= F64(double_tap_time.ms()) }

// `tree` is the one that was tapped, with the mark that it had, or none for bare ground.
pub data Tap { tree: Tick?, time: F64 }

// The map zooms at any two quick taps that are close together, even if they're on different trees.
// So that only settles it if one of them missed.
pub fn is_double(first: Tap, second: Tap, has_zoomed: Bool, click_count: Int) -> Bool {
  (some(one), some(other)) = (first.tree, second.tree) else return has_zoomed

  // Someone may have set their computer to allow a slower double click.
  one.number == other.number and (is_quick(first.time, second.time) or click_count > 1)
}

// ## Holding taps

// A tap shows at once, like any mark. But it may be the start of a double tap, so it isn't sent
// until the taps pause.
data HeldTap { unsaved: UnsavedMark, replaced: UnsavedMark? }

// The oldest is first. These outlast the map, so leaving it doesn't lose them.
var held: List<HeldTap> = []

pub fn is_held(unsaved: UnsavedMark) -> Bool {
  @held.any(it => it.unsaved.serial == unsaved.serial)
}

pub fn hold(exercise_id: Text, number: TreeNumber, mark: Mark) {
  replaced = unsaved_marks.on_tree(exercise_id, number)
  unsaved = unsaved_marks.remember(exercise_id, number, mark)
  @held.push(HeldTap { unsaved, replaced })
  send_after_pause()
}

action send_after_pause() {
  restart if running

  await sleep(double_tap_time)
  send_held()
}

pub fn send_held() {
  for HeldTap { unsaved, .. } in copy @held {
    if unsaved_marks.is_waiting(unsaved) { sending.send(unsaved) }
  }

  @held = []
}

// Undoes the last tap, before which the tree had `mark`.
pub fn take_back(exercise_id: Text, number: TreeNumber, mark: Mark) {
  // After a slow double click, or on a busy page, it has been sent already.
  last = @held.pop() else return hold(exercise_id, number, mark)
  unsaved_marks.undo(last.unsaved, last.replaced)
}
