// Proves that, until an exercise closes, what a trainee is sent doesn't depend on anyone else's
// choices. Each function makes a call, replaces someone's plan with any other, and makes the call
// again. The last does the same with a classmate's name. Nothing runs this code, but `stet prove`
// proves it.
//
// Add a function here for each new export that a trainee may call. secrets.tests finds new exports
// by itself, but only tries one secret.
import calls { Edit }
import server/backend { User }
import server/members { Members }
import server/private_rows { Private }
import ../share/tree { TreeNumber }
import ./access
import ./account { UserName }
import ./exercises
import ./plans
import ./results
import ./roster
import ./stages
import ./state { Note, Plan, State }
import ./trees

// What someone might have chosen instead.
pub data Secret { exercise_id: Text, author_id: Text, plan: Plan }

// This doesn't use access.stet, or a mistake there would change the rule along with the code.
fn Secret.is_kept_from(self, db: State, user: User) -> Bool {
  exercise = db.exercises.get(@exercise_id) else return false
  exercise.stage is not :closed
    and user.id != exercise.forester_id
    and user.id != @author_id
    and db.plans.has((@exercise_id, @author_id))  // It's no secret how many have joined.
}

fn Secret.swapped_into(self, take db: State) -> State {
  db.plans.put((@exercise_id, @author_id), Private(@author_id, @plan))
  db
}

// A refusal could give a choice away too.
type Outcome<T, E> = replied(T) | refused(E)

fn outcome<T, E>(call: fn() -> T fails E) -> Outcome<T, E> {
  :replied(call() catch failure { return :refused(failure) })
}

// Whether `call` ends in just the same way with the secret as without it.
fn hides<T, E>(
  db: State,
  user: User,
  secret: Secret,
  call: fn(edit State) -> T fails E,
) -> ProofOnly<Bool> {
  if not secret.is_kept_from(db, user) { return proof_only(true) }
  ends_alike(copy db, secret.swapped_into(copy db), call)
}

fn ends_alike<T, E>(
  take real: State,
  take other: State,
  call: fn(edit State) -> T fails E,
) -> ProofOnly<Bool> {
  // allow(lost-edit): only the replies matter.
  (first, second) = (outcome(() => call(edit real)), outcome(() => call(edit other)))
  proof_only(identical(first, second))
}

// ## Queries

pub fn exercise_hides(db: State, user: User, secret: Secret, id: Text) -> ProofOnly<Bool>
    fails nothing {
  claim result

  hides(db, user, secret, world => exercises.one(user, world, id))
}

pub fn exercise_list_hides(db: State, user: User, secret: Secret) -> ProofOnly<Bool> fails nothing {
  proved require db.is_valid()
  claim result

  if not secret.is_kept_from(db, user) { return proof_only(true) }
  other = secret.swapped_into(copy db)
  (ids, other_ids) = (access.exercise_ids(db, user), access.exercise_ids(other, user))
  proof same_members_sorted(ids, other_ids, (a, b) => a > b)
  prove every id in ids { db.plans.row((id, user.id)) is not none }
  first = exercises.list(user, db) catch _ { return proof_only(false) }
  second = exercises.list(user, other) catch _ { return proof_only(false) }
  proof_only(identical(first, second))
}

pub fn tree_list_hides(db: State, user: User, secret: Secret, id: Text) -> ProofOnly<Bool>
    fails nothing {
  claim result

  hides(db, user, secret, world => trees.list(user, world, id))
}

pub fn own_plan_hides(db: State, user: User, secret: Secret, id: Text) -> ProofOnly<Bool>
    fails nothing {
  claim result

  hides(db, user, secret, world => plans.mine(user, world, id))
}

pub fn foresters_plan_hides(db: State, user: User, secret: Secret, id: Text) -> ProofOnly<Bool>
    fails nothing {
  claim result

  hides(db, user, secret, world => plans.foresters(user, world, id))
}

pub fn authors_plan_hides(
  db: State,
  user: User,
  secret: Secret,
  id: Text,
  author_id: Text,
) -> ProofOnly<Bool> fails nothing {
  claim result

  hides(db, user, secret, world => plans.by_author(user, world, id, author_id))
}

pub fn results_hide(db: State, user: User, secret: Secret, id: Text) -> ProofOnly<Bool>
    fails nothing {
  claim result

  if not secret.is_kept_from(db, user) { return proof_only(true) }
  (ids, other_ids) = (db.trainee_ids(id), secret.swapped_into(copy db).trainee_ids(id))
  prove every user_id: Text { ids.has(user_id) == other_ids.has(user_id) }
  proof same_members_sorted(ids, other_ids, (a, b) => a < b)
  prove identical(db.counted_choices(id), secret.swapped_into(copy db).counted_choices(id))
    or id == secret.exercise_id
  hides(db, user, secret, world => results.of_class(user, world, id))
}

pub fn roster_hides(
  db: State,
  accounts: Members,
  user: User,
  secret: Secret,
  id: Text,
) -> ProofOnly<Bool> fails nothing {
  claim result

  if not secret.is_kept_from(db, user) { return proof_only(true) }
  (ids, other_ids) = (db.trainee_ids(id), secret.swapped_into(copy db).trainee_ids(id))
  prove every user_id: Text { ids.has(user_id) == other_ids.has(user_id) }
  proof same_members_sorted(ids, other_ids, (a, b) => a < b)
  hides(db, user, secret, world => roster.trainees(user, world, accounts, id))
}

// ## Mutations

pub fn ticking_hides(
  db: State,
  user: User,
  secret: Secret,
  id: Text,
  number: TreeNumber,
  is_cut: Bool,
) -> ProofOnly<Bool> fails nothing {
  claim result

  hides(db, user, secret, world => {
    plans.set_cut(user, edit world, id, number, is_cut)
    plans.mine(user, world, id)
  })
}

pub fn starring_hides(
  db: State,
  user: User,
  secret: Secret,
  id: Text,
  number: TreeNumber,
) -> ProofOnly<Bool> fails nothing {
  claim result

  hides(db, user, secret, world => {
    plans.star(user, edit world, id, number)
    plans.mine(user, world, id)
  })
}

pub fn noting_hides(
  db: State,
  user: User,
  secret: Secret,
  id: Text,
  number: TreeNumber,
  change: Edit<Note>,
) -> ProofOnly<Bool> fails nothing {
  claim result

  hides(db, user, secret, world => plans.set_note(user, edit world, id, number, change))
}

pub fn finishing_hides(
  db: State,
  user: User,
  secret: Secret,
  id: Text,
  ticked: Set<Int>,
  starred: Set<Int>,
) -> ProofOnly<Bool> fails nothing {
  claim result

  hides(db, user, secret, world => {
    plans.finish(user, edit world, id, ticked, starred: starred)
    plans.mine(user, world, id)
  })
}

pub fn resuming_hides(db: State, user: User, secret: Secret, id: Text) -> ProofOnly<Bool>
    fails nothing {
  claim result

  hides(db, user, secret, world => {
    plans.resume(user, edit world, id)
    plans.mine(user, world, id)
  })
}

pub fn joining_hides(db: State, user: User, secret: Secret, code: Text) -> ProofOnly<Bool>
    fails nothing {
  claim result

  hides(db, user, secret, world => {
    id = stages.join(user, edit world, code)
    (copy id, plans.mine(user, world, id))
  })
}

pub fn renaming_hides(
  db: State,
  user: User,
  secret: Secret,
  change: Edit<UserName>,
) -> ProofOnly<Bool> fails nothing {
  claim result

  hides(db, user, secret, world => account.set_name(user, edit world, change))
}

// ## Names

pub type Reading = exercise | plot | own_plan | foresters_plan | plan_by(Text) | class_results

// Before closing or after, what a trainee reads of an exercise depends on no name but their own and
// its forester's. Email addresses aren't in State, so none of these queries can read one.
pub fn reading_hides_names(
  db: State,
  user: User,
  id: Text,
  reading: Reading,
  classmate_id: Text,
  other_name: UserName,
) -> ProofOnly<Bool> fails nothing {
  claim result

  forester_id = db.exercises.get(id)?.forester_id
  if user.id == forester_id or classmate_id == forester_id or classmate_id == user.id {
    return proof_only(true)
  }

  var real = copy db, other = copy db
  other.names.put(classmate_id, other_name)
  match reading {
    :exercise => ends_alike(real, other, world => exercises.one(user, world, id))
    :plot => ends_alike(real, other, world => trees.list(user, world, id))
    :own_plan => ends_alike(real, other, world => plans.mine(user, world, id))
    :foresters_plan => ends_alike(real, other, world => plans.foresters(user, world, id))
    :plan_by(author) => ends_alike(real, other, world => plans.by_author(user, world, id, author))
    :class_results => ends_alike(real, other, world => results.of_class(user, world, id))
  }
}
