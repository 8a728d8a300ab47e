// The heading and the links that go around each of an exercise's screens.
import calls
import icons { Icon }
import locale
import router
import widgets/dialog
import widgets/menus
import widgets/toasts
import ../../src/exercises { Exercise }
import ./details_forms { DetailsDialog }
import ./layout { Shell }

pub view ExerciseLayout(id: Text, children: view()) at "/exercises/{id}" in Shell {
  live exercise = await Server.exercises.one(id)
  live details = @exercise.details

  <title>{@details.title}</title>
  <header>
    <hgroup>
      <h1>{@details.title}</h1>
      <p>"{byline(@exercise)} " <StageBadge exercise={@exercise}/></p>
    </hgroup>
    if @exercise.is_mine { <ExerciseMenu exercise={@exercise}/> }
  </header>

  // Until it closes, a trainee has only their own plan to go to.
  if @exercise.is_mine or @exercise.stage is :closed { <Sections exercise={@exercise}/> }
  children()
}

view Sections(exercise: Exercise) {
  live id = exercise.id

  <nav class="sections" aria-label="This exercise">
    if exercise.is_mine {
      <SectionLink id={@id} section="plot" label="Plot"/>
      <SectionLink id={@id} section="targets" label="Targets"/>
      <SectionLink id={@id} section="plan" label="My plan"/>
      <SectionLink id={@id} section="class" label="Class"/>
    } else {
      <SectionLink id={@id} section="plan" label="My plan"/>
      <a
        href="/exercises/{@id}/plans/{exercise.forester_id}"
        aria-current={if router.segments().get(2) == "plans" { "page" }}
      >
        "Forester's plan"
      </a>
    }
    if exercise.stage is :closed { <SectionLink id={@id} section="results" label="Results"/> }
  </nav>
}

pub fn byline(exercise: Exercise) -> Text {
  area: Text = "{locale.number(exercise.details.area)} {exercise.details.units.area}"
  "{exercise.tree_count.with_noun("tree", "trees")} on {area} · led by {exercise.forester}"
}

pub view StageBadge(exercise: Exercise) {
  if exercise.closed_at is some(closed_at) {
    <span class="badge">"Closed {locale.moment_date(closed_at)}"</span>
  } else if exercise.stage is :open {
    <span class="badge success">"Open"</span>
  } else {
    <span class="badge warning">"Draft"</span>
  }
}

view SectionLink(id: Str, section: Str, label: Str) {
  live is_current = router.segments().get(2) == section

  <a href="/exercises/{id}/{section}" aria-current={if @is_current { "page" }}>
    {label}
  </a>
}

view ExerciseMenu(exercise: Exercise) {
  live decision = calls.deciding_on(exercise)
  var is_editing = false
  var is_copying = false

  fn delete() {
    question = "Delete {exercise.details.title}?"
    detail = "Its trees, its targets and your marking go with it."
    if await dialog.confirm(question, detail: detail, accept: "Delete", is_destructive: true) {
      await Server.exercises.delete(@decision.seen)
      router.replace("/")
    }
  }

  <menus.Menu class="icon" aria-label="More">
    view label() { <Icon name={icons.ellipsis}/> }
    <menus.MenuItem on.click={@is_copying = true}>"Copy for another class"</menus.MenuItem>
    if exercise.stage is :draft {
      <menus.MenuItem on.click={@is_editing = true}>"Edit the details"</menus.MenuItem>
      <menus.MenuItem on.click={await delete()}>"Delete this draft"</menus.MenuItem>
    }
  </menus.Menu>
  if @is_editing {
    <DetailsDialog exercise={exercise} on.close={@is_editing = false}/>
  }
  if @is_copying {
    <CopyDialog id={exercise.id} on.close={@is_copying = false}/>
  }
}

view CopyDialog(id: Text, on.close) {
  <dialog.AlertDialog aria-label="Copy for another class" on.close={on.close()}>
    <form
      on.submit={
        copy_id = await Server.exercises.add_copy(id, form)
        toasts.show("This is the copy. Open it when your next class is ready.")
        router.push("/exercises/{copy_id}/class")
      }
    >
      <h2>"Copy for another class"</h2>
      <p>"The copy is a draft with the same details, trees and targets, and no trainees."</p>
      <div>
        <label>
          <input name="brings_plan" type="checkbox" aria-describedby="who-sees-them"/>
          "Bring my ticks, stars and notes"
        </label>
        <small id="who-sees-them" class="muted">
          "Whichever class closes first will see them."
        </small>
      </div>
      <footer>
        <button type="button" on.click={on.close()}>"Cancel"</button>
        <button class="primary">"Copy"</button>
      </footer>
    </form>
  </dialog.AlertDialog>
}
