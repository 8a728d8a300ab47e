// What taps and clicks on the map do to a plan. A tap marks its tree, but a double tap only zooms.
// So a tap shows at once and is held back from the server, and a second one takes it back.
import extra/zoomable { Zoom }
import ../../share/mark { Mark }
import ../../share/tree { TreeNumber }
import ../../src/plans { Plan }
import ./marks { mark_on }
import ./sending
import ./unsaved_marks { UnsavedMark }

const double_tap_time = 500ms

// ## Telling a tap from a double tap

// The tree that a finger or the mouse went down on, if any, and the zoom at that time.
data Press { number: TreeNumber?, zoom: Zoom, time: F64 }

// `tree` is none for a tap on bare ground.
data Tap { tree: TappedTree?, time: F64 }
data TappedTree { number: TreeNumber, old_mark: Mark }

// A map gives this its presses and clicks, each with its zoom. `tool` is the mark that a tap makes.
// If the map zooms at two taps that are no double tap, it's told what zoom to go back to.
pub helper listener(exercise_id: Text, plan: Plan, tool: Mark, on.restore_zoom: Zoom) {
  var last_press: Press? = none
  var last_tap: Tap? = none

  pub fn press(number: TreeNumber?, event: PointerEvent, zoom: Zoom) {
    @last_press = Press { number, zoom, time: event.time_stamp }
  }

  // This has to hear every click, so the map tells the page not to drop any as a double press.
  pub fn click(clicked: TreeNumber?, event: PointerEvent, zoom: Zoom) {
    // A click may come with no press of its own, as from a screen reader.
    start = if @last_press is some(it) and is_quick(it.time, event.time_stamp) {
      copy it
    } else {
      Press { number: clicked, zoom, time: event.time_stamp }
    }

    // The map zooms before the click comes, which may put another tree under it.
    has_zoomed = zoom != start.zoom
    number = if has_zoomed { start.number } else { clicked }
    tap = Tap {
      tree: number.map(it => TappedTree { number: it, old_mark: mark_on(plan, it) }),
      time: event.time_stamp,
    }

    if @last_tap is some(first) and is_double(first, tap, has_zoomed, event.click_count) {
      if first.tree is some(tree) { take_back(exercise_id, tree) }
      @last_tap = none
      return
    }

    @last_tap = tap
    tree = tap.tree else return
    if has_zoomed { on.restore_zoom(start.zoom) }
    hold(exercise_id, tree.number, tree.old_mark.after_pressing(tool))
  }

  // After this, the next tap can't be the second half of a double tap.
  pub fn start_afresh() { @last_tap = none }
}

// These are events' time stamps.
fn is_quick(earlier: F64, later: F64) -> Bool { later - earlier <= F64(double_tap_time.ms()) }

// The map zooms at any two quick taps that are close together, even if they're on different trees.
// So that only settles it if one of them missed.
fn is_double(first: Tap, second: Tap, has_zoomed: Bool, click_count: Int) -> Bool {
  (some(one), some(other)) = (first.tree, second.tree) else return has_zoomed

  // Someone may have set their computer to allow a slower double click.
  one.number == other.number and (is_quick(first.time, second.time) or click_count > 1)
}

// ## Holding taps until they pause

data HeldTap { unsaved: UnsavedMark, replaced: UnsavedMark? }

// The oldest is first. These outlast the map, so leaving it doesn't lose them.
var held: List<HeldTap> = []

pub fn is_held(unsaved: UnsavedMark) -> Bool {
  @held.any(it => it.unsaved.serial == unsaved.serial)
}

fn hold(exercise_id: Text, number: TreeNumber, mark: Mark) {
  replaced = unsaved_marks.on_tree(exercise_id, number)
  unsaved = unsaved_marks.remember(exercise_id, number, mark)
  @held.push(HeldTap { unsaved, replaced })
  send_after_pause()
}

action send_after_pause() {
  restart if running

  await sleep(double_tap_time)
  send_held()
}

pub fn send_held() {
  for HeldTap { unsaved, .. } in copy @held {
    if unsaved_marks.is_waiting(unsaved) { sending.send(unsaved) }
  }

  @held = []
}

// Undoes the first half of a double tap, which was on `tree`. No tap has come since, and the held
// taps are only ever sent all together. So if any are still held, the last is that one.
fn take_back(exercise_id: Text, tree: TappedTree) {
  // After a slow double click, or on a busy page, it has been sent already.
  last = @held.pop() else return hold(exercise_id, tree.number, tree.old_mark)
  unsaved_marks.undo(last.unsaved, last.replaced)
}
