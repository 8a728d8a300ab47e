// Sends ticks to the server. There's often no signal in the woods, so each tick shows at once, and
// stays on the device until the server has saved it or refused it, or the person discards it.
// Starring a tree, or unstarring it, counts as a tick here.
import calls { CallError }
import json { Json }
import storage
import tab
import ../../share/mark { Mark }
import ../../share/tree { TreeNumber }
import ../../src/exercises { Exercise }
import ../../src/plans { Plan }
import ./map_taps { double_tap_time }
import ./marks { mark_on }

// `serial` tells a tick from a later one on the same tree.
data UnsavedTick {
  serial: Int,
  exercise_id: Text,
  number: TreeNumber,
  is_cut: Bool,
  is_crop: Bool = false,
}

UnsavedTick is Json

fn UnsavedTick.mark(self) -> Mark {
  if @is_cut { :cut } else if @is_crop { :crop } else { :kept }
}

// This has the latest tick for each tree, and no earlier ones.
live unsaved = storage.slot("unsaved ticks", List<UnsavedTick>(), area: :unsent)

pub fn set_mark(exercise_id: Text, number: TreeNumber, mark: Mark) {
  tick = remember(exercise_id, number, mark)
  send(tick.serial, tick)
}

fn UnsavedTick.is_on(self, exercise_id: Str, number: TreeNumber) -> Bool {
  @exercise_id == exercise_id and @number == number
}

fn remember(exercise_id: Text, number: TreeNumber, mark: Mark) -> UnsavedTick {
  (is_cut, is_crop) = (mark is :cut, mark is :crop)
  tick = UnsavedTick { serial: Random.below(1 << 50), exercise_id, number, is_cut, is_crop }
  @unsaved.change(ticks => {
    ticks.retain(other => not other.is_on(exercise_id, number))
    ticks.push(tick)
  })

  tick
}

// A tap on the map shows at once, like any tick. But it may be the start of a double tap, so it
// isn't sent until the taps pause.
data HeldTick { tick: UnsavedTick, replaced: UnsavedTick? }

var held: List<HeldTick> = []

pub fn hold_mark(exercise_id: Text, number: TreeNumber, mark: Mark) {
  replaced = copy @unsaved.value.first_where(other => other.is_on(exercise_id, number))
  tick = remember(exercise_id, number, mark)
  @held.push(HeldTick { tick, replaced })
  send_after_pause()
}

action send_after_pause() {
  restart if running

  await sleep(double_tap_time)
  send_held()
}

pub fn send_held() {
  for HeldTick { tick, .. } in copy @held {
    if @unsaved.value.has(tick) { send(tick.serial, tick) }
  }

  @held = []
}

// Undoes the last tap, before which the tree had `mark`.
pub fn take_back(exercise_id: Text, number: TreeNumber, mark: Mark) {
  // After a slow double click, or on a busy page, it has been sent already.
  last = @held.pop() else return hold_mark(exercise_id, number, mark)
  forget([last.tick])
  if last.replaced is some(earlier) { @unsaved.change(ticks => ticks.push(earlier)) }
}

action send(serial: Int, tick: UnsavedTick) {
  skip if running for serial

  await save(tick) catch error {
    if error.kind is not :forbidden | :invalid | :not_found or was_stopped_here(error) { return }
    forget([tick])
    fail error
  }

  forget([tick])
}

// If a closed page's last tick was saved unheard, the next page stops the first press that sends
// one, in case it's a duplicate. The server is never asked, so there's no status.
fn was_stopped_here(error: CallError) -> Bool { error.kind is :invalid and error.status is none }

// A duplicate tick does no harm, so one that's stopped is sent again, unless a later one has taken
// its place.
fn save(tick: UnsavedTick) {
  await call_server(tick) catch error {
    if not was_stopped_here(error) { fail error }
    await sleep(1ms)  // Until then, a call would count as part of that press.
    if @unsaved.value.has(tick) { await call_server(tick) }
  }
}

fn call_server(tick: UnsavedTick) {
  if tick.mark() is :crop {
    await Server.plans.star(tick.exercise_id, tick.number)
  } else {
    await Server.plans.set_cut(tick.exercise_id, tick.number, tick.is_cut)
  }
}

fn forget(unwanted: [UnsavedTick]) {
  claim never uses Server  // So it needs no signal, and changes no saved plan.

  serials = Set.of(unwanted.map(tick => tick.serial))
  @unsaved.change(ticks => ticks.retain(tick => not serials.has(tick.serial)))
}

// This counts a tick that's still being sent, and one that matches the saved plan. Either would go
// to whichever tree next had its number.
pub fn has_unsaved(exercise_id: Str) -> Bool {
  @unsaved.value.any(tick => tick.exercise_id == exercise_id)
}

// Once the exercise has closed, only what was saved counts.
pub fn with_unsaved(take plan: Plan, exercise: Exercise) -> Plan {
  if exercise.stage is :closed { return plan }
  for tick in @unsaved.value {
    if tick.exercise_id != exercise.id { continue }
    if tick.mark() is :cut { plan.cut.add(tick.number) } else { plan.cut.swap_remove(tick.number) }
    if tick.mark() is :crop {
      plan.starred.add(tick.number)
    } else {
      plan.starred.swap_remove(tick.number)
    }
  }

  plan
}

fn UnsavedTick.is_in(self, plan: Plan) -> Bool { @mark() == mark_on(plan, @number) }

// The ticks that are no longer being sent, and that the server never answered.
fn unanswered_ticks(exercise: Exercise) -> List<UnsavedTick> {
  @unsaved.value.filter(tick => {
    tick.exercise_id == exercise.id
      and not send.running_for(tick.serial)
      and not @held.any(it => it.tick.serial == tick.serial)
  })
}

fn stuck_ticks(exercise: Exercise, saved: Plan) -> List<UnsavedTick> {
  unanswered_ticks(exercise).filter(tick => not tick.is_in(saved))
}

pub fn is_stuck(exercise: Exercise, saved: Plan) -> Bool {
  not stuck_ticks(exercise, saved).is_empty()
}

// A tick that never arrived looks just like one that was saved unheard, and then undone on another
// device. So the person says whether to send these again or to discard them.
pub view UnsavedTicks(exercise: Exercise, saved: Plan) {
  live stuck = stuck_ticks(exercise, saved)
  live changes = @stuck.size.with_noun("change", "changes")
  live needless = unanswered_ticks(exercise).filter(tick => tick.is_in(saved))

  // If these stayed, they would hide a later change from another device. `saved` may date from
  // before the signal was lost, so this asks the server first. A hidden tab leaves them alone,
  // since it can't tell which ones the tab in front is still sending.
  task forget_needless {
    run while tab.visible and not @needless.is_empty()

    loop {
      ticks = copy @needless
      latest = await Server.plans.mine(exercise.id) catch _ { none }
      for tick in ticks {
        // allow(stops-itself): once they have all been forgotten, it has no more to do.
        if latest is some(plan) and tick.is_in(plan) { forget([tick]) }
      }

      await sleep(5s)
    }
  }

  if not @stuck.is_empty() {
    is_closed = exercise.stage is :closed
    <div class="unsaved" role="alert">
      if is_closed {
        <div>"This plan leaves out {@changes} that didn't reach the server before closing."</div>
        <NamedTrees ticks={@stuck} saved={saved} would="would have been"/>
      } else {
        <div>"{@changes} couldn't be saved. Try again when you have a signal."</div>
        <NamedTrees ticks={@stuck} saved={saved} would="would be"/>
      }
      <div class="row">
        if not is_closed {
          <button on.click={for tick in copy @stuck { send(tick.serial, tick) }}>
            "Save now"
          </button>
        }
        <button on.click={forget(@stuck)}>"Discard"</button>
      </div>
    </div>
  }
}

const most_named = 10

view NamedTrees(ticks: List<UnsavedTick>, saved: Plan, would: Str) {
  live named = ticks.sorted_by(tick => tick.number)[..min(ticks.size, most_named)]

  <ul>
    for tick in @named key tick.number {
      <li>"Tree {tick.number} {would} {fate(tick.mark(), saved.starred.has(tick.number))}."</li>
    }
    if ticks.size > most_named { <li>"And {ticks.size - most_named} more."</li> }
  </ul>
}

table fate(mark: Mark, was_starred: Bool) -> Str {
  :cut  | _     => "cut"
  :crop | _     => "a crop tree"
  :kept | true  => "kept, with no star"
  :kept | false => "kept"
}
