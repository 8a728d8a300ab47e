// What the class talks over once the exercise has closed.
import ../../share/tree { has_position }
import ../../src/exercises
import ../../src/plans
import ../../src/results { Results }
import ./class_charts { ClassMap, TargetsMet, TradeOff }
import ./divided_trees { DividedTrees, SplitTable }
import ./exercise_layout { ExerciseLayout }
import ./named_plans { NamedPlans }
import ./starred_trees { StarredTrees }

view ResultsScreen(id: Text) at "/exercises/{id}/results" in ExerciseLayout {
  live exercise = await Server.exercises.one(id)
  live class = await Server.results.of_class(id)
  live own_plan = await Server.plans.mine(id)
  live foresters_plan = await Server.plans.foresters(id)
  live named_plans = NamedPlans {
    forester: @foresters_plan,
    own: if @exercise.is_mine { none } else { @own_plan },
  }

  if @class.plans.is_empty() {
    <p class="empty">"No trainee made a plan, so there's nothing to compare."</p>
    <StarredTrees
      splits={@class.splits}
      starred_by_forester={@foresters_plan.starred}
      plot={@exercise.details}
    />
  } else {
    <Headlines of={@class}/>
    <section>
      <h2>"The trees that divided the class most"</h2>
      <DividedTrees splits={@class.splits} named_plans={@named_plans} plot={@exercise.details}/>
    </section>
    <StarredTrees
      splits={@class.splits}
      starred_by_forester={@foresters_plan.starred}
      plot={@exercise.details}
    />
    <div class="columns">
      if @class.splits.any(split => has_position(split.tree)) {
        <section>
          <h2>"Where the class disagreed"</h2>
          <ClassMap splits={@class.splits}/>
        </section>
      }
      <section>
        <h2>"Income against wildlife"</h2>
        <TradeOff class_results={@class} named_plans={@named_plans} plot={@exercise.details}/>
      </section>
    </div>
    <section>
      <h2>"Plans that met each target"</h2>
      <TargetsMet class_results={@class} plot={@exercise.details}/>
    </section>
    <section>
      <h2>"Every tree"</h2>
      <SplitTable splits={@class.splits} named_plans={@named_plans} plot={@exercise.details}/>
    </section>
  }
}

view Headlines(of: Results) {
  <dl class="stats">
    <div><dt>"Plans"</dt><dd>"{of.plans.size}"</dd></div>
    <div><dt>"Passed"</dt><dd>"{of.plans.count(plan => plan.verdict is :meets_targets)}"</dd></div>
    <div>
      <dt>"Cut a protected tree"</dt>
      <dd>"{of.plans.count(plan => plan.verdict is :cuts_protected)}"</dd>
    </div>
    <div>
      <dt>"Trees all agreed on"</dt>
      <dd>"{of.splits.count(split => split.minority() == 0)} of {of.splits.size}"</dd>
    </div>
  </dl>
}
