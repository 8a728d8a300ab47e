// The rules about saved data. They run after every change, whichever mutation made it, and nothing
// is saved if one is broken. Each `proved require` also has `stet prove` show that no mutation
// breaks that rule. state.tests breaks each of them on purpose.
part of state

pub State is saved_state.Stored {
  keeps_members = true
  keeps_jobs = true
  staff_role = Role.forester.rank()  // The lowest rank for an export that takes `Staff`.

  fn rules(before: State, after: State, edit tx: saved_state.Tx) {
    // A new table won't compile until it's listed here.
    State { names, exercises, trees } = after
    is_forester = tx.role >= Role.forester.rank()

    only_own_name = names.all_changes(before.names, (user_id, _, _) => user_id == tx.user_id)
    tx.guard_rule("only a forester can set someone else's name", only_own_name or is_forester)

    only_own_exercises =
      exercises.all_old_rows(before.exercises, it => it.forester_id == tx.user_id)
    started_by_forester = exercises.all_new_values(
      before.exercises,
      exercise => exercise.forester_id,
      id => id == tx.user_id and is_forester,
    )
    kept_foresters = tx.keeps_rule(
      "only a forester can start an exercise, and only they can change it",
      started_by_forester and only_own_exercises,
    )
    proved require kept_foresters

    only_own_trees = trees.all_changes(before.trees, ((id, _), _, _) => {
      (before.exercises.get(id) else exercises.get(id))?.forester_id == tx.user_id
    })

    kept_trees = tx.keeps_rule("only an exercise's forester can change its trees", only_own_trees)
    proved require kept_trees
  }
}
