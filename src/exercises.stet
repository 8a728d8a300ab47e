// Starting an exercise, describing it and finding it again.
import calls { Edit, Seen }
import server/backend { Staff, Tx, User }
import server/private_rows { Private }
import ../share/plot { Details }
import ../share/stage { Stage }
import ../share/target { Target }
import ../share/tree { Tree }
import ./access { Viewer }
import ./account
import ./roles
import ./sample
import ./state { Plan, State }

pub data Exercise {
  key id: Text,
  details: Details,
  targets: List<Target>,
  stage: Stage,
  closed_at: Moment?,
  forester_id: Text,
  forester: Text,
  is_mine: Bool,  // Whether the user is its forester.
  code: Text?,
  tree_count: Int,
  trainee_count: Int,
}

fn shown(db: State, viewer: Viewer) -> Exercise {
  Exercise {
    id: viewer.exercise_id,
    details: viewer.exercise.details,
    targets: viewer.exercise.targets,
    stage: viewer.exercise.stage,
    closed_at: viewer.exercise.closed_at,
    forester_id: viewer.exercise.forester_id,
    forester: account.name_of(db, viewer.exercise.forester_id),
    is_mine: viewer.is_forester(),
    code: access.code(viewer),
    tree_count: db.trees.count_under(viewer.exercise_id),
    trainee_count: db.trainee_count(viewer.exercise_id),
  }
}

// All that a user is told about an exercise. None of it comes from inside a plan.
spec fn Exercise.describes(self, db: State, id: Text, user_id: Text) -> Bool {
  saved = db.exercises.row(id) else return false
  @id == id
    and identical((@details, @targets), (saved.details, saved.targets))
    and (@stage, @closed_at, @forester_id) == (saved.stage, saved.closed_at, saved.forester_id)
    and @forester == (db.names.row(saved.forester_id) else "")
    and @is_mine == (saved.forester_id == user_id)
    and @code == (if @is_mine { saved.code } else { none })
    and @tree_count == db.trees.count_in(:under(id))
    and @trainee_count == db.plans.count_in(:under(id)) - 1
}

pub data Listed { exercise: Exercise, first_trees: List<Tree> }

// That's enough for a small picture of the plot.
const trees_listed = 30

export query list(user: User, db: State) -> List<Listed> {
  spec ids = access.exercise_ids(db, user)
  claim succeeds == every id in ids { db.exercises.row(id) is not none }
  claim if succeeds {
    every listed in result {
      db.is_part_of(listed.exercise.id, user.id)
        and (listed.exercise.code is none or db.is_forester_of(listed.exercise.id, user.id))
    }
  }

  // It describes each of the user's exercises, and has its first trees.
  claim if succeeds {
    result.size == ids.size and every i, listed in result {
      listed.exercise.describes(db, ids[i], user.id)
        and identical(listed.first_trees, db.trees.all().under(ids[i]).limit(trees_listed).values())
    }
  }

  access.exercise_ids(db, user).map(id => {
    viewer = access.viewer(db, user, id, :see)
    Listed {
      exercise: shown(db, viewer),
      first_trees: access.first_trees(db, viewer, trees_listed),
    }
  })
}

export query one(user: User, db: State, id: Text) -> Exercise {
  claim succeeds == db.is_part_of(id, user.id)
  claim if succeeds {
    result.code == if db.is_forester_of(id, user.id) { db.exercises.row(id)?.code } else { none }
  }

  shown(db, access.viewer(db, user, id, :see))
}

export mutation add(_: Staff, edit db: State, edit tx: Tx, details: Details) -> Text {
  add_draft(edit db, edit tx, details, [], [])
}

export mutation add_sample(_: Staff, edit db: State, edit tx: Tx) -> Text {
  add_draft(edit db, edit tx, sample.details, sample.targets, sample.trees())
}

// The new draft has the same details, trees and targets, but no trainees.
export mutation add_copy(
  user: User,
  edit db: State,
  edit tx: Tx,
  id: Text,
  brings_plan: Bool = false,
) -> Text {
  // The copy has none of the forester's ticks, stars or notes, unless they asked for them.
  claim if succeeds and not brings_plan {
    db.saved_plan(result, tx.user_id) is some(plan) and every number: Int { not plan.marks(number) }
  }

  claim if succeeds and brings_plan {
    identical(db.saved_plan(result, tx.user_id), (old db).saved_plan(id, user.id))
  }

  // No other plan is added or changed.
  claim if succeeds {
    db.plans.differs_only_at((old db).plans, (result, tx.user_id))
  }

  forester = access.viewer(db, user, id, :reuse)
  roles.check_at_least(tx.role, :forester)
  trees = access.trees(db, forester)
  plan = if brings_plan { access.plan(db, forester, user.id) } else { Plan {} }
  state.Exercise { details, targets, .. } = forester.exercise
  add_draft(edit db, edit tx, details, targets, trees, plan: plan)
}

fn add_draft(
  edit db: State,
  edit tx: Tx,
  details: Details,
  targets: [Target],
  trees: [Tree],
  plan: Plan = Plan {},
) -> Text {
  id = tx.new_id()
  db.exercises.insert(id, state.Exercise { forester_id: tx.user_id, details, targets })
  for done, tree in trees {
    invariant every added in trees[..done] { db.trees.row((id, added.number)) is not none }
    invariant every key: (Text, Int) {
      db.trees.row(key) == (old db).trees.row(key) or db.trees.row(key)?.number == key.1
    }

    db.trees.insert((id, tree.number), tree)
  }

  db.plans.insert((id, tx.user_id), Private(tx.user_id, plan))
  id
}

export mutation set_details(
  user: User,
  edit db: State,
  id: Text,
  change: Edit<Details>,
) -> Details {
  var exercise = access.viewer(db, user, id, :prepare).exercise
  exercise.details = change.over(exercise.details)
  db.exercises.put(id, exercise)
  exercise.details
}

export mutation delete(user: User, edit db: State, seen: Seen<Exercise>) {
  id = seen.value.id
  seen.check_unchanged(shown(db, access.viewer(db, user, id, :prepare)))
  for key in db.trees.all().under(id).keys() {
    invariant every other: (Text, Int) {
      db.trees.row(other) == (old db).trees.row(other)
        or (other.0 == id and db.trees.row(other) is none)
    }

    db.trees.remove((id, key.1))
  }

  db.plans.remove((id, user.id))
  db.exercises.remove(id)
}
