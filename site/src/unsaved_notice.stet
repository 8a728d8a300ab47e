// The notice about marks that are stuck on this device, with "Save now" and "Discard".
import tab
import ../../share/mark { Mark }
import ../../src/exercises { Exercise }
import ../../src/plans { Plan }
import ./map_taps
import ./sending
import ./unsaved_marks { UnsavedMark }

// The marks that are no longer being sent, and that the server never answered.
fn unanswered_marks(exercise: Exercise) -> List<UnsavedMark> {
  unsaved_marks.in_exercise(exercise.id)
    .filter(it => not sending.is_being_sent(it) and not map_taps.is_held(it))
}

fn stuck_marks(exercise: Exercise, saved: Plan) -> List<UnsavedMark> {
  unanswered_marks(exercise).filter(it => not it.is_in(saved))
}

// Whether the notice shows. This leaves out a mark that's still being sent, and one that matches
// the saved plan.
pub fn has_stuck_marks(exercise: Exercise, saved: Plan) -> Bool {
  not stuck_marks(exercise, saved).is_empty()
}

// A mark that never arrived looks just like one that was saved unheard, and then undone on another
// device. So the person says whether to send these again or to discard them.
pub view UnsavedNotice(exercise: Exercise, saved: Plan) {
  live stuck = stuck_marks(exercise, saved)
  live changes = @stuck.size.with_noun("change", "changes")
  live needless = unanswered_marks(exercise).filter(it => it.is_in(saved))

  // If these stayed, they would hide a later change from another device. `saved` may date from
  // before the signal was lost, so this asks the server first. A hidden tab leaves them alone,
  // since it can't tell which ones the tab in front is still sending.
  task forget_needless {
    run while tab.visible and not @needless.is_empty()

    loop {
      asked_about = copy @needless
      latest = await Server.plans.mine(exercise.id) catch _ { none }
      for unsaved in asked_about {
        // allow(stops-itself): once they have all been forgotten, it has no more to do.
        if latest is some(plan) and unsaved.is_in(plan) { unsaved_marks.forget([unsaved]) }
      }

      await sleep(5s)
    }
  }

  if not @stuck.is_empty() {
    is_closed = exercise.stage is :closed
    <div class="unsaved" role="alert">
      if is_closed {
        <div>"This plan leaves out {@changes} that didn't reach the server before closing."</div>
        <NamedTrees stuck={@stuck} saved={saved} would="would have been"/>
      } else {
        <div>"{@changes} couldn't be saved. Try again when you have a signal."</div>
        <NamedTrees stuck={@stuck} saved={saved} would="would be"/>
      }
      <div class="row">
        if not is_closed {
          <button on.click={for unsaved in copy @stuck { sending.send(unsaved) }}>
            "Save now"
          </button>
        }
        <button on.click={unsaved_marks.forget(@stuck)}>"Discard"</button>
      </div>
    </div>
  }
}

const most_named = 10

view NamedTrees(stuck: List<UnsavedMark>, saved: Plan, would: Str) {
  live named = stuck.sorted_by(it => it.number)[..min(stuck.size, most_named)]

  <ul>
    for it in @named key it.number {
      <li>"Tree {it.number} {would} {mark_words(it.mark(), saved.starred.has(it.number))}."</li>
    }
    if stuck.size > most_named { <li>"And {stuck.size - most_named} more."</li> }
  </ul>
}

table mark_words(mark: Mark, was_starred: Bool) -> Str {
  :cut  | _     => "cut"
  :crop | _     => "a crop tree"
  :kept | true  => "kept, with no star"
  :kept | false => "kept"
}
