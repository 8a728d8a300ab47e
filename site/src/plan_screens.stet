// Where someone walks the plot and ticks the trees that they would cut, or reads another's plan.
import ../../share/stage { Stage }
import ../../share/tree { TreeNumber }
import ../../src/exercises
import ../../src/plans { Plan }
import ../../src/trees
import ./exercise_layout { ExerciseLayout }
import ./map_taps
import ./note_dialog { NoteDialog }
import ./plan_view { PlanView }
import ./unsaved_marks
import ./unsaved_notice { UnsavedNotice }

view OwnPlanScreen(id: Text) at "/exercises/{id}/plan" in ExerciseLayout {
  live exercise = await Server.exercises.one(id)
  live stand = await Server.trees.list(id)
  live saved = await Server.plans.mine(id)
  live plan = unsaved_marks.applied_to(@saved, @exercise)
  var noted: TreeNumber? = none

  <PlanView
    exercise={@exercise}
    stand={@stand}
    plan={@plan}
    is_trainees={not @exercise.is_mine}
    is_locked={@exercise.stage is :closed}
    on.note={@noted = value}
  >
    <UnsavedNotice exercise={@exercise} saved={@saved}/>
    <p class="brief">{@exercise.details.brief}</p>
    <p class="muted">{advice(@exercise.stage, @exercise.is_mine)}</p>
    if @exercise.stage is :open and not @exercise.is_mine {
      <Finishing
        id={id}
        plan={@plan}
        has_stuck_marks={unsaved_notice.has_stuck_marks(@exercise, @saved)}
      />
    }
  </PlanView>
  if @noted is some(number) {
    <NoteDialog
      exercise={@exercise}
      number={number}
      note={@saved.notes.get(number) else ""}
      on.close={@noted = none}
    />
  }
}

view OtherPlanScreen(
  id: Text,
  author_id: Text,
) at "/exercises/{id}/plans/{author_id}" in ExerciseLayout {
  live exercise = await Server.exercises.one(id)
  live stand = await Server.trees.list(id)
  live plan = await Server.plans.by_author(id, author_id)

  <PlanView
    exercise={@exercise}
    stand={@stand}
    plan={@plan}
    is_trainees={author_id != @exercise.forester_id}
    is_locked={true}
  >
    <h2>"{@plan.author}'s plan"</h2>
  </PlanView>
}

// A forester closes once everyone has finished, which would lose any marks that are stuck. One
// that's still being sent needn't hold this up, since the server refuses to finish without it.
view Finishing(id: Text, plan: Plan, has_stuck_marks: Bool) {
  fn switch() {
    if plan.is_finished {
      await Server.plans.resume(id)
    } else {
      map_taps.send_held()
      await Server.plans.finish(id, plan.cut, starred: plan.starred)
    }
  }

  <div class="row">
    <button
      class.primary={not plan.is_finished}
      disabled={has_stuck_marks and not plan.is_finished}
      on.click={await switch()}
    >
      if plan.is_finished { "I need more time" } else { "I've finished" }
    </button>
    <span role="status">
      if plan.is_finished { <span class="status success">"Marked as finished"</span> }
    </span>
  </div>
}

table advice(stage: Stage, is_forester: Bool) -> Str {
  :closed | _     => "The exercise has closed, so this plan is final."
  _       | true  => "Star your crop trees, and tick the trees that you would cut. The class sees your choices after closing."
  _       | false => "Star your crop trees, and tick the trees that you would cut. The rest are kept. You can change your mind until the exercise closes."
}
