// The rules about saved data. They run after every change, whichever mutation made it, and nothing
// is saved if one is broken. Each `proved require` also has `stet prove` show that no mutation
// breaks that rule. state.tests breaks each of them on purpose.
part of state

pub State is saved_state.Stored {
  keeps_members = true
  keeps_jobs = true
  staff_role = Role.forester.rank()  // The lowest rank for an export that takes `Staff`.

  fn rules(before: State, after: State, edit tx: saved_state.Tx) {
    // A new table won't compile until it's listed here.
    State { names, exercises: _, trees: _, plans: _ } = after
    is_forester = tx.role >= Role.forester.rank()

    only_own_name = names.all_changes(before.names, (user_id, _, _) => user_id == tx.user_id)
    tx.guard_rule("only a forester can set someone else's name", only_own_name or is_forester)

    kept_foresters = tx.keeps_rule(
      "only a forester can start an exercise, and only they can change it",
      changes_own_exercises(before, after, tx.user_id, is_forester),
    )
    proved require kept_foresters

    kept_closed = tx.keeps_rule(
      "a closed exercise and its plans never change",
      leaves_closed_alone(before, after),
    )
    proved require kept_closed

    kept_trees = tx.keeps_rule(
      "trees only change in a draft, by its forester",
      changes_own_draft_trees(before, after, tx.user_id),
    )
    proved require kept_trees

    kept_targets = tx.keeps_rule("a whole class has the same targets", keeps_targets(before, after))
    proved require kept_targets

    kept_plans = tx.keeps_rule(
      "only its author can change a plan, and only the forester remove it",
      changes_own_plans(before, after, tx.user_id),
    )
    proved require kept_plans

    kept_joining =
      tx.keeps_rule("a trainee only joins an exercise that's open", joins_only_open(before, after))
    proved require kept_joining

    // No mutation relies on `invariants` to stop it.
    if not tx.skips_proof {
      proved require if before.is_valid() { after.is_valid() }
    }
  }

  // A release also tests these on the rows that it starts with.
  fn invariants(before: State, after: State, edit checks: saved_state.Checks) {
    checks.guard_rule(
      "each tree and each plan belongs to an exercise",
      leaves_no_orphans(before, after),
    )
    checks.guard_rule(
      "a plan only marks trees that are in its plot",
      marks_real_trees(before, after),
    )
    checks.guard_rule("no tree is both starred and cut", cuts_no_starred_tree(before, after))
    checks.guard_rule("each exercise has its forester's plan", has_foresters_plans(before, after))
    checks.guard_rule("a draft has no trainees", keeps_drafts_empty(before, after))
    checks.guard_rule(
      "each tree is saved under its own number",
      after.trees.all_changes(
        before.trees,
        (key, _, tree) => tree is none or tree?.number == key.1,
      ),
    )
  }
}

// What's true of the rows at all times.
pub spec fn State.is_valid(self) -> Bool {
  @foresters_have_plans()
    and @drafts_have_no_trainees()
    and @trees_match_keys()
    and @plans_mark_real_trees()
    and @plans_keep_starred_trees()
}

spec fn State.foresters_have_plans(self) -> Bool {
  every id: Text {
    if @exercises.row(id) is some(exercise) { @plans.row((id, exercise.forester_id)) is not none }
  }
}

spec fn State.drafts_have_no_trainees(self) -> Bool {
  every key: (Text, Text) {
    if @plans.row(key) is not none {
      @exercises.row(key.0) is some(exercise)
        and (exercise.stage is not :draft or exercise.forester_id == key.1)
    }
  }
}

spec fn State.trees_match_keys(self) -> Bool {
  every key: (Text, Int) {
    if @trees.row(key) is some(tree) { tree.number == key.1 }
  }
}

spec fn State.plans_mark_real_trees(self) -> Bool {
  every key: (Text, Text) {
    if @saved_plan(key.0, key.1) is some(plan) {
      every number: Int {
        if plan.marks(number) { @trees.row((key.0, number)) is not none }
      }
    }
  }
}

spec fn State.plans_keep_starred_trees(self) -> Bool {
  every key: (Text, Text) {
    if @saved_plan(key.0, key.1) is some(plan) {
      every number: Int { not (plan.starred.has(number) and plan.cut.has(number)) }
    }
  }
}

pub proof fn new_state_is_valid() { claim State {}.is_valid() }

fn changes_own_exercises(before: State, after: State, user_id: Str, is_forester: Bool) -> Bool {
  only_own = after.exercises.all_old_rows(before.exercises, it => it.forester_id == user_id)
  may_start = after.exercises.all_new_values(
    before.exercises,
    exercise => exercise.forester_id,
    id => id == user_id and is_forester,
  )
  only_own and may_start
}

fn leaves_closed_alone(before: State, after: State) -> Bool {
  plans_are_final = after.plans.all_changes(
    before.plans,
    ((id, _), _, _) => before.exercises.get(id)?.stage != :closed,
  )
  plans_are_final and after.exercises.all_old_rows(before.exercises, it => it.stage is not :closed)
}

fn changes_own_draft_trees(before: State, after: State, user_id: Str) -> Bool {
  after.trees.all_changes(before.trees, ((id, _), _, _) => {
    exercise = before.exercises.get(id) else return true  // A copy starts out with trees.
    exercise.forester_id == user_id and exercise.stage is :draft
  })
}

// Once it's open, an exercise keeps its details and targets. It can only be a draft again while it
// has no plan besides its forester's.
fn keeps_targets(before: State, after: State) -> Bool {
  after.exercises.all_changes(before.exercises, (id, old_row, new_row) => {
    was = old_row else return true
    if was.stage is :draft { return true }
    now = new_row else return false
    now.details == was.details
      and now.targets == was.targets
      and (now.stage is not :draft or after.plans.count_under(id) <= 1)
  })
}

fn changes_own_plans(before: State, after: State, user_id: Str) -> Bool {
  after.plans.all_changes(before.plans, ((id, author_id), _, new_row) => {
    match new_row {
      some(plan) => author_id == user_id and plan.owner == author_id
      none => before.exercises.get(id)?.forester_id == user_id
    }
  })
}

fn joins_only_open(before: State, after: State) -> Bool {
  after.plans.all_changes(before.plans, ((id, author_id), old_row, _) => {
    old_row is not none
      or after.exercises.get(id)?.forester_id == author_id
      or before.exercises.get(id)?.stage == :open
  })
}

// `trainee_count` and `keeps_targets` both take one of an exercise's plans to be its forester's.
fn has_foresters_plans(before: State, after: State) -> Bool {
  after.exercises.all_changes(before.exercises, (id, _, _) => after.has_foresters_plan(id))
    and after.plans.all_changes(before.plans, ((id, _), _, plan) => {
      plan is not none or after.has_foresters_plan(id)
    })
}

fn State.has_foresters_plan(self, id: Str) -> Bool {
  exercise = @exercises.get(id) else return true
  @plans.has((id, exercise.forester_id))
}

fn keeps_drafts_empty(before: State, after: State) -> Bool {
  State { exercises, plans, .. } = after
  plans_fit = plans.all_changes(before.plans, ((id, author_id), _, plan) => {
    exercise = exercises.get(id) else return true
    plan is none or exercise.stage is not :draft or exercise.forester_id == author_id
  })

  drafts_fit = exercises.all_changes(before.exercises, (id, _, exercise) => {
    exercise?.stage != :draft or plans.count_under(id) <= 1
  })

  plans_fit and drafts_fit
}

fn leaves_no_orphans(before: State, after: State) -> Bool {
  State { exercises, trees, plans, .. } = after
  trees_belong =
    trees.all_changes(before.trees, ((id, _), _, tree) => tree is none or exercises.has(id))
  plans_belong =
    plans.all_changes(before.plans, ((id, _), _, plan) => plan is none or exercises.has(id))
  leaves_nothing = exercises.all_changes(before.exercises, (id, _, exercise) => {
    exercise is not none or trees.count_under(id) + plans.count_under(id) == 0
  })

  trees_belong and plans_belong and leaves_nothing
}

fn marks_real_trees(before: State, after: State) -> Bool {
  State { trees, plans, .. } = after
  new_marks_fit = plans.all_changes(before.plans, ((id, _), _, row) => {
    stored = row else return true
    after.has_trees_of(id, stored)
  })

  leaves_no_mark = trees.all_changes(before.trees, ((id, _), _, tree) => {
    tree is not none or plans.all().under(id).values().all(stored => after.has_trees_of(id, stored))
  })

  new_marks_fit and leaves_no_mark
}

fn State.has_trees_of(self, id: Str, stored: Private<Plan>) -> Bool {
  plan = stored.read(private_rows.read_as(stored.owner)) else return false
  (plan.cut.keys() + plan.starred.keys() + plan.notes.keys()).all(
    number => @trees.has((id, number))
  )
}

fn cuts_no_starred_tree(before: State, after: State) -> Bool {
  after.plans.all_changes(before.plans, (_, _, row) => {
    stored = row else return true
    plan = stored.read(private_rows.read_as(stored.owner)) else return false
    plan.starred.keys().all(number => not plan.cut.has(number))
  })
}
