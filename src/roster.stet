// What a forester sees of their class.
import calls
import fields
import server/backend { After, Request, Tx, User }
import server/members { Members }
import ../share/comparison
import ../share/plot { Hundredths, Units }
import ../share/thinning { Marking, Thinning, Verdict, timber_value, wildlife_worth }
import ../share/tree { Tree }
import ./access
import ./account
import ./class_code
import ./state { database, Exercise, Plan, State }

pub type Status = not_started | unfinished | finished

pub data Trainee {
  key id: Text,
  name: Text,
  email: Text,
  status: Status,
  cut_count: Int,
  income: Hundredths,
  wildlife_kept: Int,
  targets_met: Int,
  verdict: Verdict,
  differences: Int?,  // How many trees they and the forester marked differently.
}

pub Trainee is fields.Fields

// Email addresses are kept with the accounts, which a query that takes `db` can't read.
export query list(user: User, request: Request, id: Text) -> List<Trainee> {
  claim if succeeds { trainees(user: user, id: id) returned result }

  accounts = database.members()
  database.read(request, db => trainees(user, db, accounts, id))
}

pub fn trainees(user: User, db: State, accounts: Members, id: Text) -> List<Trainee> {
  claim if succeeds { db.is_forester_of(id, user.id) }

  // It lists each trainee, with the verdict on their own plan.
  spec plot = db.trees.all().under(id).values()
  spec asked = db.exercises.row(id)?.targets else []
  spec units = db.exercises.row(id)?.details.units else Units.metric
  claim if succeeds { result.map(trainee => trainee.id) == db.trainee_ids(id) }
  claim if succeeds {
    every trainee in result {
      db.saved_plan(id, trainee.id) is some(saved)
        and trainee.verdict == thinning.verdict(
          plot,
          Marking { cut: saved.cut, starred: saved.starred },
          asked,
          units,
        )
    }
  }

  // Each has the number of trees on which their plan differs from the forester's. It's blank just
  // if they haven't started, or the forester hasn't marked any.
  claim if succeeds {
    every trainee in result {
      db.saved_plan(id, trainee.id) is some(saved)
        and db.saved_plan(id, user.id) is some(foresters)
        and is_count_of_differences(trainee.differences, plot, saved, foresters)
    }
  }

  // Each has their own email address, by which the forester chooses whom to remove.
  claim if succeeds {
    every trainee in result { accounts.get(trainee.id)?.name == trainee.email }
  }

  forester = access.viewer(db, user, id, :see_class)
  stand = access.trees(db, forester)
  Exercise { targets, details, .. } = forester.exercise
  foresters_marking = access.plan(db, forester, user.id).marking()
  db.trainee_ids(id).map(trainee_id => {
    plan = access.plan(db, forester, trainee_id)
    outcome = Thinning(stand, plan.marking(), details.units)
    Trainee {
      id: trainee_id,
      name: account.name_of(db, trainee_id),
      email: email_of(accounts, trainee_id),
      status: status_of(plan),
      cut_count: outcome.cut.size,
      income: timber_value(outcome.cut),
      wildlife_kept: wildlife_worth(outcome.kept),
      targets_met: targets.count(target => outcome.meets(target)),
      verdict: thinning.verdict(stand, plan.marking(), targets, details.units),
      differences: if plan.is_started() {
        comparison.differences(stand, plan.marking(), foresters_marking)?.size
      } else {
        none
      },
    }
  })
}

spec fn is_count_of_differences(count: Int?, plot: [Tree], saved: Plan, foresters: Plan) -> Bool {
  own = Marking { cut: saved.cut, starred: saved.starred }
  other = Marking { cut: foresters.cut, starred: foresters.starred }
  has_started = saved.is_finished or own.cut.size + own.starred.size > 0
  if not has_started or other.cut.size + other.starred.size == 0 { return count is none }
  count == plot.count(tree => comparison.differ_on(own, other, tree.number))
}

fn email_of(accounts: Members, trainee_id: Str) -> Text {
  accounts.get(trainee_id)?.name else panic("a trainee's account is never removed")
}

fn status_of(plan: Plan) -> Status {
  if plan.is_finished { :finished } else if plan.is_started() { :unfinished } else { :not_started }
}

// The code changes too, or whoever was removed could join again.
export mutation remove(_user: User, id: Text, trainee_id: Text) -> After<Removal, ()> {
  After(Removal { id, trainee_id, new_code: class_code.random() })
}

data Removal { id: Text, trainee_id: Text, new_code: Text }

Removal is backend.Change {
  fn save(self, user: User, edit db: State, edit _tx: Tx) {
    // That trainee's plan goes, and nobody else's.
    claim if succeeds {
      db.plans.row((@id, @trainee_id)) is none and every key: (Text, Text) {
        key == (@id, @trainee_id) or identical(db.plans.row(key), (old db).plans.row(key))
      }
    }

    exercise = access.viewer(db, user, @id, :lead).exercise
    if not db.trainee_ids(@id).has(@trainee_id) {
      fail calls.invalid("They aren't a trainee in this class.")
    }

    db.plans.remove((@id, @trainee_id))
    db.exercises.put(@id, Exercise { ..exercise, code: @new_code })
  }
}
