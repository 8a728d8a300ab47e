// Where a forester opens an exercise, gives out its code, follows the class and closes it.
import calls
import icons { Icon }
import router
import widgets/dialog
import widgets/toasts
import ../../share/thinning
import ../../src/exercises { Exercise }
import ../../src/plans
import ../../src/roster
import ../../src/stages
import ../../src/trees
import ./exercise_layout { ExerciseLayout }
import ./marks { marking_of }
import ./roster_table { RosterTable }
import ./unsaved_marks
import ./unsaved_notice { UnsavedNotice }

view ClassScreen(id: Text) at "/exercises/{id}/class" in ExerciseLayout {
  live exercise = await Server.exercises.one(id)
  live trainees = await Server.roster.list(id)
  live stand = await Server.trees.list(id)
  live plan = await Server.plans.mine(id)
  live has_passing_plan = not @stand.is_empty()
    and not @exercise.targets.is_empty()
    and thinning.verdict(@stand, marking_of(@plan), @exercise.targets, @exercise.details.units)
      is :meets_targets
  live would_lose_marks = unsaved_marks.would_change(@plan, @exercise)
  live finished = @trainees.count(trainee => trainee.status is :finished)

  <UnsavedNotice exercise={@exercise} saved={@plan}/>
  match @exercise.stage {
    :draft => <Preparations exercise={@exercise} has_passing_plan={@has_passing_plan}/>
    :open => <Invitation
      exercise={@exercise}
      finished={@finished}
      would_lose_marks={@would_lose_marks}
    />
    :closed => {}
  }
  if @exercise.stage is :open and not @has_passing_plan {
    <p class="alert warning">
      "Your own plan doesn't pass yet. The class will see it after closing."
    </p>
  }
  if not @trainees.is_empty() {
    <h2>"{@finished} of {@trainees.size} finished"</h2>
    <RosterTable exercise={@exercise} trainees={@trainees}/>
  } else if @exercise.stage is not :draft {
    <p class="empty">"Nobody has joined."</p>
  }
}

view Preparations(exercise: Exercise, has_passing_plan: Bool) {
  live has_trees = exercise.tree_count > 0
  live has_targets = not exercise.targets.is_empty()

  <div class="card stack preparations">
    <h2>"Before the class arrives"</h2>
    <ul class="list">
      <Step is_done={@has_trees} href="/exercises/{exercise.id}/plot">"Enter the trees"</Step>
      <Step is_done={@has_targets} href="/exercises/{exercise.id}/targets">"Set the targets"</Step>
      <Step is_done={has_passing_plan} href="/exercises/{exercise.id}/plan">
        "Mark a plan of your own that passes"
      </Step>
    </ul>
    <p class="muted">
      "Opening gives you a code for the class. It also fixes the trees and the targets, so that everyone is judged alike. Your own plan can wait until closing."
    </p>
    <button
      class="primary"
      disabled={not @has_trees or not @has_targets}
      on.click={await Server.stages.open(exercise.id)}
    >
      "Open the exercise"
    </button>
  </div>
}

view Step(is_done: Bool, children: view(), ...a) {
  <li>
    <div><a ...>children()</a></div>
    if is_done {
      <span class="badge success">"Done"</span>
    } else {
      <span class="badge">"To do"</span>
    }
  </li>
}

// Closing would lose any of the forester's own marks that aren't saved.
view Invitation(exercise: Exercise, finished: Int, would_lose_marks: Bool) {
  live code = exercise.code else ""

  fn copy_code() {
    if not await Clipboard.write(@code) { fail calls.invalid("This browser wouldn't copy it.") }
    toasts.show("The code was copied.")
  }

  fn close() {
    detail = "Finished so far: {finished} of {exercise.trainee_count}. Every plan becomes final, and the class sees your plan and the counts. This can't be undone."
    if await dialog.confirm("Close the exercise?", detail: detail, accept: "Close it") {
      await Server.stages.close(exercise.id)
      router.push("/exercises/{exercise.id}/results")
    }
  }

  <div class="card invitation">
    <div>
      <p class="muted">"Trainees sign in here, and join with this code"</p>
      <div class="row">
        <strong class="code">{@code}</strong>
        <button class="icon ghost" aria-label="Copy the code" on.click={await copy_code()}>
          <Icon name={icons.clipboard_copy}/>
        </button>
      </div>
    </div>
    <div class="row">
      if exercise.trainee_count == 0 {
        <button on.click={await Server.stages.return_to_draft(exercise.id)}>"Back to draft"</button>
      }
      <button class="primary" disabled={would_lose_marks} on.click={await close()}>
        "Close the exercise"
      </button>
    </div>
  </div>
}
