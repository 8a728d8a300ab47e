// What a whole class did, with no names. Everyone in it sees this once the exercise has closed.
import server/backend { User }
import ../share/division { Split }
import ../share/plot { Hundredths }
import ../share/target { Target }
import ../share/thinning { Thinning, Verdict, timber_value, wildlife_worth }
import ./access
import ./state { State }

pub data PlanTotals { income: Hundredths, wildlife_kept: Int, verdict: Verdict }
pub data TargetCount { target: Target, met_by: Int }
pub data Results { splits: List<Split>, plans: List<PlanTotals>, targets: List<TargetCount> }

export query of_class(user: User, db: State, id: Text) -> Results {
  viewer = access.viewer(db, user, id, :see)
  class = access.class_choices(db, viewer)
  (stand, targets) = (access.trees(db, viewer), viewer.exercise.targets)
  var results = Results {
    splits: division.most_divided_first(stand, class),
    plans: [],
    targets: targets.map(target => TargetCount { target, met_by: 0 }),
  }

  for ticked in class {
    outcome = Thinning(stand, ticked)
    results.plans.push(PlanTotals {
      income: timber_value(outcome.cut),
      wildlife_kept: wildlife_worth(outcome.kept),
      verdict: thinning.verdict(stand, ticked, targets),
    })

    for edit count in results.targets {
      if outcome.meets(count.target) { count.met_by += 1 }
    }
  }

  // They were in the order that their authors signed up, which could tell whose each is.
  results.plans.sort_by(plan => (plan.income.units, plan.wildlife_kept, Int(plan.verdict)))
  results
}
