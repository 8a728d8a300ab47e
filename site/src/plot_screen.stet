// Where a forester describes the plot.
import ../../src/exercises
import ./exercise_layout { ExerciseLayout }

view PlotScreen(id: Text) at "/exercises/{id}/plot" in ExerciseLayout {
  live exercise = await Server.exercises.one(id)

  <p class="brief">{@exercise.details.brief}</p>
}
