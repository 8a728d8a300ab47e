// What the server saves. Rows are held in memory, and each change is synced to a log on disk before
// the reply is sent. state_rules.stet has the rules that every change has to follow.
part state_rules

import server/members
import server/private_rows { Private }
import server/saved_state
import server/store
import ../share/plot { Details }
import ../share/stage { Stage }
import ../share/target { Target }
import ../share/thinning { Marking }
import ../share/tree { Tree }
import ./roles { Role }

pub type UserName = Text
  where not it.is_blank() and it.char_count() <= 100, "Enter a name of up to 100 characters."

// One class's visit to one plot.
pub data Exercise {
  forester_id: Text,
  details: Details,
  targets: List<Target> = [],
  stage: Stage = :draft,
  code: Text? = none,  // Trainees join with this.
  closed_at: Moment? = none,
}

pub data ExerciseIndexes { code: store.Index<Text> }

pub ExerciseIndexes is store.Indexes<Text, Exercise> {
  fn add_keys(edit self, _id: Text, exercise: Exercise) {
    if exercise.code is some(code) { @code.add_unique(code) }
  }
}

pub type Note = Text where it.char_count() <= 300, "Keep the note to 300 characters."

// One person's choices. Any tree whose number isn't in `cut` is kept.
pub data Plan {
  cut: Set<Int> = Set(),
  notes: Map<Int, Note> = Map(),
  is_finished: Bool = false,
  starred: Set<Int> = Set(),  // The crop trees.
}

// Someone who joins and does nothing hasn't decided to keep every tree, unless they say so.
pub fn Plan.is_started(self) -> Bool {
  @is_finished or not @cut.is_empty() or not @starred.is_empty()
}

pub fn Plan.marking(self) -> Marking { Marking { cut: @cut, starred: @starred } }

pub spec fn Plan.marks(self, number: Int) -> Bool {
  @cut.has(number) or @starred.has(number) or @notes.has(number)
}

pub data PlanIndexes { author: store.Index<Text> }

pub PlanIndexes is store.Indexes<(Text, Text), Private<Plan>> {
  fn add_keys(edit self, key: (Text, Text), _plan: Private<Plan>) { @author.add(key.1) }
}

pub type State {
  // By user id. Only foresters are shown email addresses.
  pub names: store.Table<Text, UserName> = store.Table(),
  pub exercises: store.Table<Text, Exercise, store.InMemory, ExerciseIndexes> = store.Table(),
  pub trees: store.Table<(Text, Int), Tree> = store.Table(),  // by exercise and number

  // By exercise and author. Everyone who is part of an exercise has one, including its forester.
  pub plans: store.Table<(Text, Text), Private<Plan>, store.InMemory, PlanIndexes> = store.Table(),
}

pub State is store.Tables

// What someone has chosen in an exercise. Only a claim can call this, so it can't leak a plan.
pub spec fn State.saved_plan(self, id: Text, author_id: Text) -> Plan? {
  stored = try @plans.row((id, author_id))
  stored.read(private_rows.read_as(author_id))
}

pub spec fn State.is_forester_of(self, id: Text, user_id: Text) -> Bool {
  @exercises.row(id)?.forester_id == user_id
}

pub spec fn State.is_part_of(self, id: Text, user_id: Text) -> Bool {
  @is_forester_of(id, user_id)
    or (@exercises.row(id) is not none and @plans.row((id, user_id)) is not none)
}

pub spec fn State.stage_of(self, id: Text) -> Stage? { @exercises.row(id)?.stage }

// Whether `stand` has each of the exercise's trees once, and no others.
pub spec fn State.is_stand_of(self, id: Text, stand: [Tree]) -> Bool {
  stand.size == @trees.count_in(:under(id))
    and every tree in stand { @trees.row((id, tree.number)) == tree }
    and every number: Int {
      if @trees.row((id, number)) is some(tree) { stand.has(tree) }
    }
}

// One of an exercise's plans is its forester's.
pub fn State.trainee_count(self, id: Str) -> Int { @plans.count_under(id) - 1 }

pub fn State.trainee_ids(self, id: Str) -> List<Text> {
  claim result.strictly_sorted((a, b) => a < b)  // So nobody is listed twice.
  claim every user_id: Text {
    result.has(user_id)
      == (@plans.row((id, user_id)) is not none and not @is_forester_of(id, user_id))
  }

  forester_id = @exercises.get(id)?.forester_id
  keys = @plans.keys_in(:under(id))
  prove every key in keys { key.0 == id }
  author_ids = keys.map(key => key.1)
  prove author_ids.strictly_sorted((a, b) => a < b)
  prove every user_id: Text {
    keys.has((id, user_id)) == (@plans.row((id, user_id)) is not none)
  }

  author_ids.filter(author_id => author_id != forester_id)
}

// The ticks and stars of each plan that counts in the results, which is a trainee's that's
// finished, or cuts or stars a tree. This doesn't call `is_started` or `marking`, so that a slip
// there can't change the rule.
pub spec fn State.counted_choices(self, id: Text) -> [Marking] {
  @trainee_ids(id).filter_map(trainee_id => {
    plan = try @saved_plan(id, trainee_id)
    if plan.is_finished or plan.cut.size > 0 or plan.starred.size > 0 {
      some(Marking { cut: plan.cut, starred: plan.starred })
    } else {
      none
    }
  })
}

pub const database = saved_state.Database<State>.new()

// Users sign in with an email address that they've shown is theirs. Their session is in a cookie.
pub const store_options: saved_state.Options = saved_state.Options {
  members: members.Options {
    token_transport: :cookie,
    names: :confirmed_emails,
    // So that an admin who leaves can be removed by another.
    top_role: Role.admin.rank(),
  },
}
