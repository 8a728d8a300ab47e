// The first screen lists the exercises that someone runs or has joined.
import icons { Icon }
import ../../src/account
import ../../src/exercises { Exercise }
import ./details_forms { NewExerciseDialog }
import ./layout { Shell }

view HomeScreen() at "/" in Shell {
  live mine = await Server.exercises.list()
  live is_forester = await Server.account.is_forester()
  var is_adding = false

  <title>"Your exercises"</title>
  <header>
    <h1>"Your exercises"</h1>
    if @is_forester {
      <button class="primary" on.click={@is_adding = true}>
        <Icon name={icons.plus}/>
        "New exercise"
      </button>
    }
  </header>
  if @mine.is_empty() {
    <p class="empty">"You have no exercises yet."</p>
  }
  <ul class="exercises">
    for exercise in @mine { <ExerciseCard exercise={exercise}/> }
  </ul>
  if @is_adding { <NewExerciseDialog on.close={@is_adding = false}/> }
}

view ExerciseCard(exercise: Exercise) {
  live details = exercise.details

  <li class="card">
    <h2><a href="/exercises/{exercise.id}/plot">{@details.title}</a></h2>
    <p class="muted">"{@details.area} {@details.units.area} · led by {exercise.forester}"</p>
  </li>
}
