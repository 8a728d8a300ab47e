// Opening an exercise to a class, joining it and closing it.
import calls
import server/backend { After, Tx, User }
import server/private_rows { Private }
import ../share/thinning { Reach }
import ./access
import ./class_code
import ./state { Exercise, Plan, State }

// A transaction can't draw random numbers, so the code is chosen first.
export mutation open(_user: User, id: Text) -> After<Opening, ()> {
  After(Opening { id, code: class_code.random() })
}

data Opening { id: Text, code: Text }

Opening is backend.Change {
  fn save(self, user: User, edit db: State, edit _tx: Tx) {
    forester = access.viewer(db, user, @id, :prepare)
    (exercise, stand) = (forester.exercise, access.trees(db, forester))
    if stand.is_empty() { fail calls.invalid("Add the plot's trees first.") }
    if exercise.targets.is_empty() { fail calls.invalid("Set at least one target first.") }
    check_within_reach(
      exercise.targets.map(target => thinning.reach(stand, target, exercise.details.units))
    )
    db.exercises.put(@id, Exercise { ..exercise, stage: :open, code: @code })
  }
}

// A reason is more help than none, so it's given even if its target isn't the first that's beyond
// reach.
fn check_within_reach(reaches: [Reach]) {
  for reach in reaches {
    if reach is :beyond(some(reason)) { fail calls.invalid(reason) }
  }

  if reaches.any(reach => reach is :beyond(_)) {
    fail calls.invalid("One of the targets is out of any plan's reach. Change it first.")
  }
}

// For a forester who spots a mistake just after opening. The code stops working.
export mutation return_to_draft(user: User, edit db: State, id: Text) {
  claim identical(db.plans, old db.plans)  // It doesn't make way by removing a trainee.

  exercise = access.viewer(db, user, id, :lead).exercise
  if db.trainee_count(id) > 0 {
    fail calls.invalid("A trainee has joined, so this can't go back to being a draft.")
  }

  db.exercises.put(id, Exercise { ..exercise, stage: :draft, code: none })
}

export mutation close(user: User, edit db: State, edit tx: Tx, id: Text) {
  claim succeeds == ((old db).is_forester_of(id, user.id) and (old db).stage_of(id) == :open)
  claim if succeeds {
    db.stage_of(id) == :closed and identical(db.plans, old db.plans)
  }

  exercise = access.viewer(db, user, id, :lead).exercise
  db.exercises.put(id, Exercise { ..exercise, stage: :closed, closed_at: tx.now })
}

// Returns the exercise's id. Joining for a second time leaves the plan as it was.
export mutation join(user: User, edit db: State, code: Text) -> Text {
  // It takes the exercise's code, and a newcomer only gets in while the exercise is open.
  claim if succeeds {
    (old db).exercises.row(result)?.code == class_code.tidy(code)
      and ((old db).is_part_of(result, user.id) or (old db).stage_of(result) == :open)
      and db.is_part_of(result, user.id)
  }

  // It changes no plan that's already there.
  claim every key: (Text, Text) {
    (old db).plans.row(key) is none or identical(db.plans.row(key), (old db).plans.row(key))
  }

  (id, exercise) = db.exercises.find(it => it.code, class_code.tidy(code)) else fail calls.invalid(
    "No exercise has that code. Check it with your forester.",
    field: "code",
  )

  if db.plans.has((id, user.id)) { return id }
  if exercise.stage is not :open {
    fail calls.invalid("That exercise has already closed.", field: "code")
  }

  db.plans.insert((id, user.id), Private(user.id, Plan {}))
  id
}
