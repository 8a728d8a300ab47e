// Where a forester says what a good thinning has to achieve.
import calls
import icons { Icon }
import ../../share/plot { Details }
import ../../share/target { Target }
import ../../share/thinning
import ../../share/tree { Tree }
import ../../src/exercises
import ../../src/targets
import ../../src/trees
import ./exercise_layout { ExerciseLayout }
import ./target_form { TargetForm }
import ./target_words { describe }

view TargetsScreen(id: Text) at "/exercises/{id}/targets" in ExerciseLayout {
  live exercise = await Server.exercises.one(id)
  live stand = await Server.trees.list(id)
  live is_draft = @exercise.stage is :draft
  live protected = @stand.count(tree => tree.is_protected)

  <div class="with-sidebar">
    <div class="stack">
      <h2>"To pass, a plan has to"</h2>
      <ul class="list targets">
        <li>
          <Icon name={icons.shield}/>
          <div>
            "Leave every protected tree standing"
            <small>"This always applies. The plot has {@protected}."</small>
          </div>
        </li>
        for target in @exercise.targets key target.subject() {
          <TargetRow
            id={id}
            target={target}
            stand={@stand}
            plot={@exercise.details}
            is_draft={@is_draft}
          />
        }
      </ul>
      if @exercise.targets.is_empty() { <p class="empty">"There are no targets yet."</p> }
    </div>
    if @is_draft {
      <TargetForm id={id} stand={@stand} plot={@exercise.details}/>
    }
  </div>
}

view TargetRow(id: Text, target: Target, stand: List<Tree>, plot: Details, is_draft: Bool) {
  live decision = calls.deciding_on(target)
  live sentence = describe(target, plot)

  <li>
    <Icon name={icons.target}/>
    <div>
      {@sentence}
      if thinning.reach(stand, target, plot.units) is :beyond(reason) {
        <small class="danger">"No plan can meet this in this plot."</small>
        if reason is some(words) { <small class="danger">{words}</small> }
      }
    </div>
    if is_draft {
      <button
        class="icon ghost small"
        aria-label="Remove: {@sentence}"
        on.click={await Server.targets.remove(id, @decision.seen)}
      >
        <Icon name={icons.trash_2}/>
      </button>
    }
  </li>
}
