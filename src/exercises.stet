// Starting an exercise, describing it and finding it again.
import calls { Edit, Seen }
import server/backend { Staff, Tx, User }
import ../share/plot { Details }
import ../share/target { Target }
import ./access { Viewer }
import ./account
import ./state { State }

pub data Exercise { key id: Text, details: Details, targets: List<Target>, forester: Text }

fn shown(db: State, viewer: Viewer) -> Exercise {
  Exercise {
    id: viewer.exercise_id,
    details: viewer.exercise.details,
    targets: viewer.exercise.targets,
    forester: account.name_of(db, viewer.exercise.forester_id),
  }
}

export query list(user: User, db: State) -> List<Exercise> {
  access.exercise_ids(db, user).map(id => shown(db, access.viewer(db, user, id)))
}

export query one(user: User, db: State, id: Text) -> Exercise {
  shown(db, access.viewer(db, user, id))
}

export mutation add(_: Staff, edit db: State, edit tx: Tx, details: Details) -> Text {
  id = tx.new_id()
  db.exercises.insert(id, state.Exercise { forester_id: tx.user_id, details })
  id
}

export mutation set_details(
  user: User,
  edit db: State,
  id: Text,
  change: Edit<Details>,
) -> Details {
  var exercise = access.viewer(db, user, id).exercise
  exercise.details = change.over(exercise.details)
  db.exercises.put(id, exercise)
  exercise.details
}

export mutation delete(user: User, edit db: State, seen: Seen<Exercise>) {
  id = seen.value.id
  seen.check_unchanged(shown(db, access.viewer(db, user, id)))
  for key in db.trees.all().under(id).keys() { db.trees.remove(key) }
  db.exercises.remove(id)
}
