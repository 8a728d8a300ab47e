// The first screen lists the exercises that someone runs or has joined, and takes a class's code.
import icons { Icon }
import router
import ../../share/stage { Stage }
import ../../share/tree { Tree }
import ../../src/account
import ../../src/exercises { Exercise }
import ../../src/stages
import ./details_forms { NewExerciseDialog }
import ./exercise_layout { StageBadge, byline }
import ./layout { Field, Shell }
import ./woodland { Woodland }

view HomeScreen() at "/" in Shell {
  live mine = await Server.exercises.list()
  live is_forester = await Server.account.is_forester()
  var is_adding = false

  fn load_sample() {
    id = await Server.exercises.add_sample()
    router.push("/exercises/{id}/plot")
  }

  <title>"Your exercises"</title>
  <header>
    <h1>"Your exercises"</h1>
    if @is_forester {
      <button on.click={await load_sample()}>"Try a sample plot"</button>
      <button class="primary" on.click={@is_adding = true}>
        <Icon name={icons.plus}/>
        "New exercise"
      </button>
    }
  </header>
  if not @is_forester { <JoinForm is_primary={true}/> }
  if @mine.is_empty() {
    <p class="empty">
      if @is_forester {
        "Start an exercise with a plot that you've measured, or try the sample first."
      } else {
        "The exercises that you join will be listed here."
      }
    </p>
  } else {
    <ul class="exercises">
      for listed in @mine key listed.exercise.id {
        <ExerciseCard exercise={listed.exercise} stand={listed.first_trees}/>
      }
    </ul>
  }
  if @is_forester { <JoinForm is_primary={false}/> }
  if @is_adding { <NewExerciseDialog on.close={@is_adding = false}/> }
}

view JoinForm(is_primary: Bool) {
  <form
    class="card join"
    on.submit={
      id = await Server.stages.join(form)
      router.push("/exercises/{id}/plan")
    }
  >
    <hgroup>
      <h2>"Join a class"</h2>
      <p>"Enter the code that its forester gave you."</p>
    </hgroup>
    <div class="entry">
      <div>
        <input
          name="code"
          aria-label="Class code"
          placeholder="ABCD-2345"
          autocapitalize="characters"
          autocomplete="off"
          required
        />
      </div>
      <button class.primary={is_primary}>"Join"</button>
    </div>
  </form>
}

view ExerciseCard(exercise: Exercise, stand: List<Tree>) {
  <li class="card">
    <div aria-hidden="true"><Woodland stand={stand}/></div>
    <div class="caption">
      <h2>
        <a href="/exercises/{exercise.id}/{first_section(exercise.stage, exercise.is_mine)}">
          {exercise.details.title}
        </a>
      </h2>
      <StageBadge exercise={exercise}/>
      <p class="muted">{byline(exercise)}</p>
    </div>
  </li>
}

// The screen that someone most likely wants.
table first_section(stage: Stage, is_forester: Bool) -> Str {
  :draft  | _    => "plot"
  :open   | true => "class"
  :closed | _    => "results"
  _       | _    => "plan"
}
