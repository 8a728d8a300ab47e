// What a whole class did, with no names. Everyone in it sees this once the exercise has closed.
import server/backend { User }
import ../share/division { Split }
import ../share/plot { Hundredths, Units }
import ../share/target { Target }
import ../share/thinning { Marking, Thinning, Verdict, timber_value, wildlife_worth }
import ../share/tree { Tree }
import ./access
import ./state { State }

pub data PlanTotals { income: Hundredths, wildlife_kept: Int, verdict: Verdict }
pub data TargetCount { target: Target, met_by: Int }
pub data Results { splits: List<Split>, plans: List<PlanTotals>, targets: List<TargetCount> }

export query of_class(user: User, db: State, id: Text) -> Results {
  spec counted = db.counted_choices(id)
  claim succeeds == (db.is_part_of(id, user.id) and db.stage_of(id) == :closed)

  // It lists every tree in the plot, and each plan that counts has either cut it or kept it.
  claim if succeeds and db.is_valid() { db.is_stand_of(id, result.splits.map(split => split.tree)) }
  claim if succeeds {
    every split in result.splits {
      split.cut == counted.count(marking => marking.cut.has(split.tree.number))
        and split.cut + split.kept == counted.size
        and split.starred == counted.count(marking => marking.starred.has(split.tree.number))
    }
  }

  // The order is the one that division.stet has proved.
  spec plot = db.trees.all().under(id).values()
  claim if succeeds { result.splits == division.most_divided_first(plot, counted) }

  // As many plans get each verdict, and meet each target, as it says.
  spec asked = db.exercises.row(id)?.targets else []
  spec units = db.exercises.row(id)?.details.units else Units.metric
  claim if succeeds {
    every verdict: Verdict {
      result.plans.count(plan => plan.verdict == verdict)
        == counted.count(marking => thinning.verdict(plot, marking, asked, units) == verdict)
    }
  }

  claim if succeeds {
    result.targets.map(count => count.target) == asked and every count in result.targets {
      count.met_by == counted.count(marking => Thinning(plot, marking, units).meets(count.target))
    }
  }

  viewer = access.viewer(db, user, id, :see)
  class = access.class_markings(db, viewer)
  summed_up(access.trees(db, viewer), viewer.exercise.targets, viewer.exercise.details.units, class)
}

fn summed_up(stand: [Tree], targets: [Target], units: Units, class: [Marking]) -> Results {
  claim every verdict: Verdict {
    result.plans.count(plan => plan.verdict == verdict)
      == class.count(marking => thinning.verdict(stand, marking, targets, units) == verdict)
  }

  var results = Results {
    splits: division.most_divided_first(stand, class),
    plans: [],
    targets: targets.map(target => TargetCount { target, met_by: 0 }),
  }

  for done, marking in class {
    invariant every verdict: Verdict {
      results.plans.count(plan => plan.verdict == verdict) == class[..done].count(
        earlier => thinning.verdict(stand, earlier, targets, units) == verdict
      )
    }

    invariant results.targets.size == targets.size
    invariant every i, count in results.targets {
      count.target == targets[i]
        and count.met_by
          == class[..done].count(earlier => Thinning(stand, earlier, units).meets(targets[i]))
    }

    outcome = Thinning(stand, marking, units)
    results.plans.push(PlanTotals {
      income: timber_value(outcome.cut),
      wildlife_kept: wildlife_worth(outcome.kept),
      verdict: thinning.verdict(stand, marking, targets, units),
    })

    for edit count in results.targets {
      if outcome.meets(count.target) { count.met_by += 1 }
    }
  }

  // They were in the order that their authors signed up, which could tell whose each is.
  results.plans.sort_by(plan => (plan.income.units, plan.wildlife_kept, Int(plan.verdict)))
  results
}
