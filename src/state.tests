// These tests break each rule in state_rules.stet on purpose. The mutations never do, so nothing
// else would notice if a rule were weakened or removed.
import ../share/oak_bank

// Fran runs the exercise "oak", which Ann has joined unless it's a draft. Both would cut tree 1.
fn sample_state(stage: Stage) -> State {
  var sample = State {}
  sample.exercises.insert("oak", Exercise {
    forester_id: "fran",
    details: oak_bank.details(),
    stage,
  })

  for tree in oak_bank.stand() { sample.trees.insert(("oak", tree.number), tree) }
  put_plan(edit sample, "fran", [1])
  if stage is not :draft { put_plan(edit sample, "ann", [1]) }
  sample
}

fn put_plan(edit db: State, author_id: Str, cut: [Int]) {
  db.plans.put(("oak", author_id), Private(author_id, Plan { cut: Set.of(cut) }))
}

// Returns the name of the first rule that stops `user_id` from making this edit to the sample.
fn broken_rule(
  user_id: Str,
  role: Role = :forester,
  stage: Stage = :draft,
  make_edit: fn(edit State),
) -> Text? {
  before = sample_state(stage)
  var after = copy before, tx = saved_state.fake_tx(user_id, Moment.epoch(), role.rank())
  make_edit(edit after)
  saved_state.run_rules(before, after, edit tx)
  tx.broken_rule.map(rule => Text("{rule.text()}"))
}

fn is_allowed(
  user_id: Str,
  role: Role = :forester,
  stage: Stage = :draft,
  make_edit: fn(edit State),
) -> Bool {
  broken_rule(user_id, role: role, stage: stage, make_edit) is none
}

fn change_exercise(edit db: State, change: fn(edit Exercise)) {
  expect db.exercises.update("oak", change)
}

test "only a forester can set someone else's name" {
  expect is_allowed("ann", role: :trainee, db => db.names.put("ann", "Ann"))
  expect not is_allowed("bo", role: :trainee, db => db.names.put("ann", "Ann"))
  expect is_allowed("fran", db => db.names.put("ann", "Ann"))
}

const only_foresters = "only a forester can start an exercise, and only they can change it"

fn start_for_gus(edit db: State) {
  db.exercises.put("elm", Exercise { forester_id: "gus", details: oak_bank.details() })
  db.plans.put(("elm", "gus"), Private("gus", Plan {}))
}

test "only a forester can start an exercise, and only in their own name" {
  expect is_allowed("gus", start_for_gus)
  expect broken_rule("gus", role: :trainee, start_for_gus) == only_foresters
  expect broken_rule("fran", start_for_gus) == only_foresters
}

test "only its forester can change an exercise" {
  user_id = each("fran", "gus")
  may_rename = is_allowed(user_id, db => change_exercise(edit db, it => it.details.title = "Elm"))
  expect may_rename == (user_id == "fran")
  expect broken_rule(user_id, db => change_exercise(edit db, it => it.forester_id = "gus"))
    == only_foresters
}

test "trees only change in a draft, by its forester" {
  (stage, yew) = (each(Stage.draft, :open, :closed), oak_bank.measured(9, "Yew", 20, 0, 5))
  expect is_allowed("fran", stage: stage, db => db.trees.put(("oak", 9), yew)) == (stage is :draft)
  expect is_allowed("fran", stage: stage, db => db.trees.remove(("oak", 2))) == (stage is :draft)
  expect not is_allowed("gus", db => db.trees.put(("oak", 9), yew))
}

test "each tree and each plan belongs to an exercise" {
  expect not is_allowed("fran", db => db.trees.put(("elm", 1), oak_bank.stand()[0]))
  expect not is_allowed("ann", db => db.plans.put(("elm", "ann"), Private("ann", Plan {})))
  expect not is_allowed("fran", db => db.exercises.remove("oak"))
}

test "a whole class has the same targets" {
  stage = each(Stage.draft, :open)
  may_retarget = is_allowed(
    "fran",
    stage: stage,
    db => change_exercise(edit db, it => it.targets.push(:earn(1))),
  )
  may_resize =
    is_allowed("fran", stage: stage, db => change_exercise(edit db, it => it.details.area = 9))
  expect may_retarget == (stage is :draft) and may_resize == (stage is :draft)

  same_targets = "a whole class has the same targets"
  expect broken_rule("fran", stage: :open, db => change_exercise(edit db, it => it.stage = :draft))
    == same_targets
  expect broken_rule("fran", stage: :open, db => db.exercises.remove("oak")) == same_targets
}

test "a closed exercise and its plans never change" {
  stage = each(Stage.open, :closed)
  expect is_allowed("ann", stage: stage, db => put_plan(edit db, "ann", [2])) == (stage is :open)
  expect is_allowed("bo", stage: stage, db => put_plan(edit db, "bo", [])) == (stage is :open)
  expect is_allowed("fran", stage: stage, db => db.plans.remove(("oak", "ann"))) == (stage is :open)
  expect not is_allowed(
    "fran",
    stage: :closed,
    db => change_exercise(edit db, it => it.stage = :open),
  )
}

test "only its author can change a plan, and only the forester remove it" {
  expect not is_allowed(each("fran", "bo"), stage: :open, db => put_plan(edit db, "ann", [2]))
  expect broken_rule("ann", stage: :open, db => db.plans.remove(("oak", each("fran", "ann"))))
    == "only its author can change a plan, and only the forester remove it"
  expect not is_allowed(
    "ann",
    stage: :open,
    db => db.plans.put(("oak", "ann"), Private("bo", Plan {})),
  )
}

test "a trainee only joins an exercise that's open" {
  expect broken_rule("bo", role: :trainee, db => put_plan(edit db, "bo", []))
    == "a trainee only joins an exercise that's open"
  expect is_allowed("bo", role: :trainee, stage: :open, db => put_plan(edit db, "bo", []))
  expect is_allowed("fran", db => put_plan(edit db, "fran", [2]))
}

// No change can put Bo in a draft, so this begins with rows that another release might have saved.
test "a draft has no trainees" {
  var before = sample_state(:draft)
  put_plan(edit before, "bo", [])
  user_id = each("bo", "fran")
  var after = copy before, tx = saved_state.fake_tx(user_id, Moment.epoch())
  if user_id == "bo" {
    put_plan(edit after, "bo", [2])
  } else {
    change_exercise(edit after, it => it.targets.push(:earn(1)))
  }

  saved_state.run_rules(before, after, edit tx)
  expect tx.broken_rule is some(rule) and "{rule.text()}" == "a draft has no trainees"
}

test "each exercise has its forester's plan" {
  needs_plan = "each exercise has its forester's plan"
  expect broken_rule("fran", stage: :open, db => db.plans.remove(("oak", "fran"))) == needs_plan
  elm = Exercise { forester_id: "gus", details: oak_bank.details() }
  expect broken_rule("gus", db => db.exercises.put("elm", elm)) == needs_plan
}

test "a plan only marks trees that are in its plot" {
  expect not is_allowed("ann", stage: :open, db => put_plan(edit db, "ann", [5]))
  stray_note = Plan { notes: Map.of([5], number => (number, Note("Forked"))) }
  expect not is_allowed(
    "ann",
    stage: :open,
    db => db.plans.put(("oak", "ann"), Private("ann", stray_note)),
  )
  expect not is_allowed("fran", db => db.trees.remove(("oak", 1)))
}

fn star_for_ann(edit db: State, number: Int) {
  db.plans.put(("oak", "ann"), Private("ann", Plan { cut: Set.of([1]), starred: Set.of([number]) }))
}

test "a plan only stars trees that are in its plot, and that it doesn't cut" {
  expect is_allowed("ann", stage: :open, db => star_for_ann(edit db, 2))
  expect broken_rule("ann", stage: :open, db => star_for_ann(edit db, 1))
    == "no tree is both starred and cut"
  expect broken_rule("ann", stage: :open, db => star_for_ann(edit db, 5))
    == "a plan only marks trees that are in its plot"
}

test "each tree is saved under its own number" {
  expect not is_allowed("fran", db => db.trees.put(("oak", 9), oak_bank.stand()[0]))
}
