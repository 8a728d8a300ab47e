// Setting the targets that an exercise's plans are judged by.
import calls { Seen }
import server/backend { User }
import ../share/target { Target, max_targets }
import ./access
import ./state { State }

// This replaces any target on the same subject.
export mutation set(user: User, edit db: State, id: Text, target: Target) {
  var exercise = access.viewer(db, user, id, :prepare).exercise
  if exercise.targets.find_where(it => it.subject() == target.subject()) is some(position) {
    exercise.targets[position] = target
  } else if exercise.targets.size < max_targets {
    exercise.targets.push(target)
  } else {
    fail calls.invalid("An exercise can have up to {max_targets} targets.")
  }

  db.exercises.put(id, exercise)
}

export mutation remove(user: User, edit db: State, id: Text, seen: Seen<Target>) {
  var exercise = access.viewer(db, user, id, :prepare).exercise
  position = exercise.targets.find_where(it => it.subject() == seen.value.subject()) else return
  seen.check_unchanged(exercise.targets.remove(position))
  db.exercises.put(id, exercise)
}
