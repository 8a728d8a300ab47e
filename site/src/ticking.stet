// Sends ticks to the server. There's often no signal in the woods, so each tick shows at once, and
// stays on the device until the server has saved it or refused it.
import json { Json }
import storage
import ../../share/tree { TreeNumber }
import ../../src/exercises { Exercise }
import ../../src/plans { Plan }

// `serial` tells a tick from a later one on the same tree.
data UnsavedTick { serial: Int, exercise_id: Text, number: TreeNumber, is_cut: Bool }

UnsavedTick is Json

// This has the latest tick for each tree, and no earlier ones.
live unsaved = storage.slot("unsaved ticks", List<UnsavedTick>(), area: :unsent)

pub fn set_cut(exercise_id: Text, number: TreeNumber, is_cut: Bool) {
  tick = UnsavedTick { serial: Random.below(1 << 50), exercise_id, number, is_cut }
  @unsaved.change(ticks => {
    ticks.retain(other => other.exercise_id != exercise_id or other.number != number)
    ticks.push(tick)
  })

  send(tick.serial, tick)
}

action send(serial: Int, tick: UnsavedTick) {
  skip if running for serial

  await Server.plans.set_cut(tick.exercise_id, tick.number, tick.is_cut) catch error {
    if error.kind is not :forbidden | :invalid | :not_found { return }
    forget(serial)
    fail error
  }

  forget(serial)
}

fn forget(serial: Int) {
  @unsaved.change(ticks => ticks.retain(tick => tick.serial != serial))
}

// Once the exercise has closed, only what was saved counts.
pub fn with_unsaved(take plan: Plan, exercise: Exercise) -> Plan {
  if exercise.stage is :closed { return plan }
  for tick in @unsaved.value {
    if tick.exercise_id != exercise.id { continue }
    if tick.is_cut { plan.cut.add(tick.number) } else { plan.cut.swap_remove(tick.number) }
  }

  plan
}

fn stuck_ticks(exercise: Exercise, saved: Plan) -> List<UnsavedTick> {
  @unsaved.value.filter(tick => {
    tick.exercise_id == exercise.id
      and tick.is_cut != saved.cut.has(tick.number)
      and not send.running_for(tick.serial)
  })
}

pub fn is_stuck(exercise: Exercise, saved: Plan) -> Bool {
  not stuck_ticks(exercise, saved).is_empty()
}

// These are only sent again when the person asks, since they may have marked on another device
// since.
pub view UnsavedTicks(exercise: Exercise, saved: Plan) {
  live stuck = stuck_ticks(exercise, saved)
  live changes = @stuck.size.with_noun("change", "changes")

  if not @stuck.is_empty() {
    <div class="unsaved" role="alert">
      if exercise.stage is :closed {
        "This plan leaves out {@changes} that didn't reach the server before closing."
      } else {
        <div>"{@changes} couldn't be saved. Try again when you have a signal."</div>
        <button on.click={for tick in copy @stuck { send(tick.serial, tick) }}>
          "Save now"
        </button>
      }
    </div>
  }
}
