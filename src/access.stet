// Who may see and do what. Queries and mutations get their rows from these functions, and don't
// test the user themselves.
import calls
import server/backend { User }
import ../share/tree { Tree, TreeNumber }
import ./state { Exercise, State }

// A user's place in one exercise. Only this module can make one, so an export can't skip the check.
pub check Viewer { pub readonly exercise_id: Text, pub readonly exercise: Exercise }

// An outsider is told the same whether or not the exercise exists.
const no_such_exercise = "That exercise doesn't exist, or you aren't part of it."

pub fn viewer(db: State, user: User, id: Str) -> Viewer {
  exercise = db.exercises.get(id) else fail calls.not_found(no_such_exercise)
  if exercise.forester_id != user.id { fail calls.not_found(no_such_exercise) }
  Viewer { exercise_id: id, exercise }
}

// The ids of the exercises that the user takes part in, newest first.
pub fn exercise_ids(db: State, user: User) -> List<Text> {
  db.exercises.all_with_key(it => it.forester, user.id).reversed().keys()
}

// In the order of their numbers.
pub fn trees(db: State, viewer: Viewer) -> List<Tree> {
  db.trees.all().under(viewer.exercise_id).values()
}

pub fn tree(db: State, viewer: Viewer, number: TreeNumber) -> Tree {
  db.trees.get((viewer.exercise_id, number))
    else fail calls.invalid("The plot has no tree {number}.")
}
