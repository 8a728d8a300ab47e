// Sends a device's marks to the server. Each is forgotten once it's saved or refused, and stays on
// the device if the server doesn't answer.
import calls { CallError }
import ../../share/mark { Mark }
import ../../share/tree { TreeNumber }
import ../../src/plans
import ./unsaved_marks { UnsavedMark }

pub fn set_mark(exercise_id: Text, number: TreeNumber, mark: Mark) {
  send(unsaved_marks.remember(exercise_id, number, mark))
}

pub fn send(unsaved: UnsavedMark) { deliver(unsaved.serial, unsaved) }

pub fn is_being_sent(unsaved: UnsavedMark) -> Bool { deliver.running_for(unsaved.serial) }

action deliver(serial: Int, unsaved: UnsavedMark) {
  skip if running for serial

  await save(unsaved) catch error {
    if error.kind is not :forbidden | :invalid | :not_found or was_stopped_here(error) { return }
    unsaved_marks.forget([unsaved])
    fail error
  }

  unsaved_marks.forget([unsaved])
}

// If a closed page's last mark was saved unheard, the next page stops the first press that sends
// one, in case it's a duplicate. The server is never asked, so there's no status.
fn was_stopped_here(error: CallError) -> Bool { error.kind is :invalid and error.status is none }

// A duplicate mark does no harm, so one that's stopped is sent again, unless a later one has taken
// its place.
fn save(unsaved: UnsavedMark) {
  await call_server(unsaved) catch error {
    if not was_stopped_here(error) { fail error }
    await sleep(1ms)  // Until then, a call would count as part of that press.
    if unsaved_marks.is_waiting(unsaved) { await call_server(unsaved) }
  }
}

fn call_server(unsaved: UnsavedMark) {
  if unsaved.mark() is :crop {
    await Server.plans.star(unsaved.exercise_id, unsaved.number)
  } else {
    await Server.plans.set_cut(unsaved.exercise_id, unsaved.number, unsaved.mark() is :cut)
  }
}
