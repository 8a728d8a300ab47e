// Starting an exercise, and finding it again.
import server/backend { Staff, Tx, User }
import ../share/plot { Details }
import ./access { Viewer }
import ./account
import ./state { State }

pub data Exercise { key id: Text, details: Details, forester: Text }

fn shown(db: State, viewer: Viewer) -> Exercise {
  Exercise {
    id: viewer.exercise_id,
    details: viewer.exercise.details,
    forester: account.name_of(db, viewer.exercise.forester_id),
  }
}

export query list(user: User, db: State) -> List<Exercise> {
  access.exercise_ids(db, user).map(id => shown(db, access.viewer(db, user, id)))
}

export mutation add(forester: Staff, edit db: State, edit tx: Tx, details: Details) -> Text {
  id = tx.new_id()
  db.exercises.insert(id, state.Exercise { forester_id: forester.id, details })
  id
}
