// The rules about saved data. They run after every change, whichever mutation made it, and nothing
// is saved if one is broken. Each `proved require` also has `stet prove` show that no mutation
// breaks that rule. state.tests breaks each of them on purpose.
part of state

pub State is saved_state.Stored {
  keeps_members = true
  keeps_jobs = true
  staff_role = Role.forester.rank()  // The lowest rank for an export that takes `Staff`.

  fn rules(before: State, after: State, edit tx: saved_state.Tx) {
    // A new table won't compile until it's listed here.
    State { names, exercises, trees, plans } = after
    is_forester = tx.role >= Role.forester.rank()

    only_own_name = names.all_changes(before.names, (user_id, _, _) => user_id == tx.user_id)
    tx.guard_rule("only a forester can set someone else's name", only_own_name or is_forester)

    only_own_exercises =
      exercises.all_old_rows(before.exercises, it => it.forester_id == tx.user_id)
    started_by_forester = exercises.all_new_values(
      before.exercises,
      exercise => exercise.forester_id,
      id => id == tx.user_id and is_forester,
    )
    kept_foresters = tx.keeps_rule(
      "only a forester can start an exercise, and only they can change it",
      started_by_forester and only_own_exercises,
    )
    proved require kept_foresters

    closed_is_final = exercises.all_old_rows(before.exercises, it => it.stage is not :closed)
      and plans.all_changes(
        before.plans,
        ((id, _), _, _) => before.exercises.get(id)?.stage != :closed,
      )
    kept_closed = tx.keeps_rule("a closed exercise and its plans never change", closed_is_final)
    proved require kept_closed

    only_draft_trees = trees.all_changes(before.trees, ((id, _), _, _) => {
      exercise = before.exercises.get(id) else return true
      exercise.forester_id == tx.user_id and exercise.stage is :draft
    })

    kept_trees = tx.keeps_rule("trees only change in a draft, by its forester", only_draft_trees)
    proved require kept_trees

    only_draft_targets = exercises.all_changes(before.exercises, (id, old_row, new_row) => {
      was = old_row else return true
      if was.stage is :draft { return true }
      now = new_row else return false
      now.details == was.details
        and now.targets == was.targets
        and (now.stage is not :draft or after.trainee_count(id) <= 0)
    })

    kept_targets = tx.keeps_rule("a whole class has the same targets", only_draft_targets)
    proved require kept_targets

    only_own_plan = plans.all_changes(before.plans, ((id, author_id), _, new_row) => {
      match new_row {
        some(plan) => author_id == tx.user_id and plan.owner == author_id
        none => before.exercises.get(id)?.forester_id == tx.user_id
      }
    })

    kept_plans = tx.keeps_rule(
      "only its author can change a plan, and only the forester remove it",
      only_own_plan,
    )
    proved require kept_plans
  }

  // A release also tests these on the rows that it starts with.
  fn invariants(before: State, after: State, edit checks: saved_state.Checks) {
    State { exercises, trees, plans, .. } = after

    has_exercise = trees.all_changes(
      before.trees,
      ((id, _), _, tree) => tree is none or exercises.has(id),
    ) and plans.all_changes(before.plans, ((id, _), _, plan) => plan is none or exercises.has(id))
    leaves_nothing = exercises.all_changes(before.exercises, (id, _, exercise) => {
      exercise is not none or trees.count_under(id) + plans.count_under(id) == 0
    })

    checks.guard_rule(
      "each tree and each plan belongs to an exercise",
      has_exercise and leaves_nothing,
    )

    marks_real_trees = plans.all_changes(before.plans, ((id, _), _, row) => {
      stored = row else return true
      after.has_trees_of(id, stored)
    })

    leaves_no_mark = trees.all_changes(before.trees, ((id, _), _, tree) => {
      tree is not none
        or plans.all().under(id).values().all(stored => after.has_trees_of(id, stored))
    })

    checks.guard_rule(
      "a plan only marks trees that are in its plot",
      marks_real_trees and leaves_no_mark,
    )
  }
}

fn State.has_trees_of(self, id: Str, stored: Private<Plan>) -> Bool {
  plan = stored.read(private_rows.read_as(stored.owner)) else return false
  (plan.cut.keys() + plan.notes.keys()).all(number => @trees.has((id, number)))
}
