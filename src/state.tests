// These tests break each rule in state_rules.stet on purpose. The mutations never do, so nothing
// else would notice if a rule were weakened or removed.
import ../share/oak_bank

// Fran runs the exercise "oak".
fn sample_state() -> State {
  var sample = State {}
  sample.exercises.insert("oak", Exercise { forester_id: "fran", details: oak_bank.details() })
  sample
}

// Returns whether the rules let `user_id` make this edit to the sample.
fn is_allowed(user_id: Str, role: Role = :forester, make_edit: fn(edit State)) -> Bool {
  before = sample_state()
  var after = copy before, tx = saved_state.fake_tx(user_id, Moment.epoch(), role.rank())
  make_edit(edit after)
  saved_state.run_rules(before, after, edit tx)
  tx.broken_rule is none
}

fn change_exercise(edit db: State, change: fn(edit Exercise)) {
  expect db.exercises.update("oak", change)
}

test "only a forester can set someone else's name" {
  expect is_allowed("ann", role: :trainee, db => db.names.put("ann", "Ann"))
  expect not is_allowed("bo", role: :trainee, db => db.names.put("ann", "Ann"))
  expect is_allowed("fran", db => db.names.put("ann", "Ann"))
}

test "only a forester can start an exercise, and only in their own name" {
  exercise = Exercise { forester_id: "gus", details: oak_bank.details() }
  expect is_allowed("gus", db => db.exercises.put("elm", exercise))
  expect not is_allowed("gus", role: :trainee, db => db.exercises.put("elm", exercise))
  expect not is_allowed("fran", db => db.exercises.put("elm", exercise))
}

test "only its forester can change an exercise" {
  user_id = each("fran", "gus")
  may_rename = is_allowed(user_id, db => change_exercise(edit db, it => it.details.title = "Elm"))
  expect may_rename == (user_id == "fran")
  expect not is_allowed(user_id, db => change_exercise(edit db, it => it.forester_id = "gus"))
}

test "only an exercise's forester can change its trees" {
  yew = oak_bank.measured(9, "Yew", 20, 0, 5)
  expect is_allowed("fran", db => db.trees.put(("oak", 9), yew))
  expect not is_allowed("gus", db => db.trees.put(("oak", 9), yew))
  expect not is_allowed("fran", db => db.trees.put(("elm", 9), yew))
}
