// Who may see and do what. Queries and mutations get their rows from these functions, and don't
// test the user themselves.
import calls
import server/backend { User }
import server/private_rows { Private }
import ../share/stage { Stage }
import ../share/thinning { Marking }
import ../share/tree { Tree, TreeNumber }
import ./state { Exercise, Plan, State }

pub type Action =
  | see        // Read the plot, the targets and one's own plan.
  | mark       // Change one's own plan.
  | see_class  // Read the list of trainees.
  | reuse      // Copy it for another class.
  | prepare    // Change a draft, delete it or open it.
  | lead       // Manage an open exercise, or close it.

// Returns why someone who is part of an exercise may not do this. The first row that matches wins.
table refusal(action: Action, is_forester: Bool, stage: Stage) -> Str? {
  :see                 | _     | _       => none
  :mark                | _     | :closed => "This exercise has closed, so your plan can't be changed."
  :mark                | _     | _       => none
  _                    | false | _       => "Only this exercise's forester can do that."
  :see_class or :reuse | _     | _       => none
  _                    | _     | :closed => "This exercise has closed, so it can't be changed."
  :prepare             | _     | :open   => "This exercise is already open, so its plot and targets are fixed."
  :lead                | _     | :draft  => "This exercise isn't open yet."
  _                    | _     | _       => none
}

// A user's place in one exercise. Only this module can make one, so an export can't skip the check.
pub check Viewer {
  pub readonly user_id: Text,
  pub readonly exercise_id: Text,
  pub readonly exercise: Exercise,
}

pub fn Viewer.is_forester(self) -> Bool { @user_id == @exercise.forester_id }

// An outsider is told the same whether or not the exercise exists.
const no_such_exercise = "That exercise doesn't exist, or you aren't part of it."

pub fn viewer(db: State, user: User, id: Str, action: Action) -> Viewer {
  claim if succeeds {
    result.user_id == user.id
      and result.exercise_id == id
      and db.exercises.row(id) == result.exercise
  }

  // Who may do each thing, and when. Whoever may is never refused.
  claim succeeds == match action {
    :see => db.is_part_of(id, user.id)
    :mark => db.is_part_of(id, user.id) and db.stage_of(id) != :closed
    :see_class | :reuse => db.is_forester_of(id, user.id)
    :prepare => db.is_forester_of(id, user.id) and db.stage_of(id) == :draft
    :lead => db.is_forester_of(id, user.id) and db.stage_of(id) == :open
  }

  exercise = db.exercises.get(id) else fail calls.not_found(no_such_exercise)
  is_forester = exercise.forester_id == user.id
  if not is_forester and not db.plans.has((id, user.id)) { fail calls.not_found(no_such_exercise) }
  if refusal(action, is_forester, exercise.stage) is some(reason) { fail calls.forbidden(reason) }
  Viewer { user_id: user.id, exercise_id: id, exercise }
}

// The ids of the exercises that the user runs or has joined, newest first.
pub fn exercise_ids(db: State, user: User) -> List<Text> {
  claim every id: Text { result.has(id) == (db.plans.row((id, user.id)) is not none) }
  claim result.strictly_sorted((a, b) => a > b)

  db.plans.all_with_key(it => it.author, user.id).reversed().keys().map(key => key.0)
}

// Only the forester decides who is given the code.
pub fn code(viewer: Viewer) -> Text? {
  claim if viewer.user_id == viewer.exercise.forester_id {
    result == viewer.exercise.code
  } else {
    result is none
  }

  if viewer.is_forester() { viewer.exercise.code } else { none }
}

// ## Trees

// In the order of their numbers.
pub fn trees(db: State, viewer: Viewer) -> List<Tree> {
  claim if db.is_valid() { db.is_stand_of(viewer.exercise_id, result) }

  db.trees.all().under(viewer.exercise_id).values()
}

pub fn first_trees(db: State, viewer: Viewer, count: Size) -> List<Tree> {
  db.trees.all().under(viewer.exercise_id).limit(count).values()
}

pub fn tree(db: State, viewer: Viewer, number: TreeNumber) -> Tree {
  db.trees.get((viewer.exercise_id, number))
    else fail calls.invalid("The plot has no tree {number}.")
}

// ## Plans

const no_such_plan = "That plan doesn't exist, or isn't yours to see."

pub fn plan(db: State, viewer: Viewer, author_id: Str) -> Plan {
  spec is_peeking = viewer.user_id != viewer.exercise.forester_id and author_id != viewer.user_id

  // Until the exercise closes, a trainee can read no plan but their own.
  claim if is_peeking and viewer.exercise.stage is not :closed { fails }

  // They can never read a classmate's.
  claim if is_peeking and author_id != viewer.exercise.forester_id { fails }

  // What it returns is that author's plan in this exercise, and nobody else's.
  claim if succeeds {
    identical(some(result), db.saved_plan(viewer.exercise_id, author_id))
  }

  // It refuses no other plan that's there.
  spec is_hidden = is_peeking
    and (viewer.exercise.stage is not :closed or author_id != viewer.exercise.forester_id)
  claim if fails {
    is_hidden or db.saved_plan(viewer.exercise_id, author_id) is none
  }

  is_revealed = author_id == viewer.exercise.forester_id and viewer.exercise.stage is :closed
  may_read = viewer.is_forester() or author_id == viewer.user_id or is_revealed
  if not may_read { fail calls.not_found(no_such_plan) }
  stored = db.plans.get((viewer.exercise_id, author_id)) else fail calls.not_found(no_such_plan)
  stored.read(private_rows.read_as(author_id)) else fail calls.not_found(no_such_plan)
}

// The trees that each trainee would cut or has starred, with no names or notes. It leaves out those
// who never started.
pub fn class_markings(db: State, viewer: Viewer) -> List<Marking> {
  claim succeeds == (viewer.exercise.stage is :closed)
  claim if succeeds { identical(result, db.counted_choices(viewer.exercise_id)) }

  if viewer.exercise.stage is not :closed {
    fail calls.forbidden("The results are hidden until the exercise closes.")
  }

  db.trainee_ids(viewer.exercise_id).filter_map(trainee_id => {
    stored = try db.plans.get((viewer.exercise_id, trainee_id))
    found = try stored.read(private_rows.read_as(trainee_id))
    if found.is_started() { some(found.marking()) } else { none }
  })
}
