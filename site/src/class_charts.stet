// Drawings of a whole class's results.
import markup
import ../../share/division { Split }
import ../../share/plot { Details, Hundredths, Units }
import ../../share/thinning { Thinning, Verdict, timber_value, wildlife_worth }
import ../../share/tree { Tree }
import ../../src/plans { Plan }
import ../../src/results { Results }
import ./figures
import ./marks { marking_of }
import ./named_plans { NamedPlans }
import ./plot_map { Marker, PlotMap }
import ./target_words { describe }

pub view TargetsMet(class_results: Results, plot: Details) {
  live plan_count = class_results.plans.size

  <ul class="targets-met">
    for count in class_results.targets key count.target.subject() {
      <li>
        <div>{describe(count.target, plot)}</div>
        <strong>"{count.met_by} of {@plan_count}"</strong>
        <progress aria-hidden="true" value={count.met_by} max={@plan_count}></progress>
      </li>
    }
  </ul>
}

// ## Income against wildlife

table DotKind | label: Str {
  passed      | "Passed"
  missed      | "Missed a target"
  failed      | "Cut a protected tree"
  forester    | "Forester"
  own         | "You"
}

table kind_of(verdict: Verdict) -> DotKind {
  :meets_targets  => :passed
  :misses_targets => :missed
  :cuts_protected => :failed
}

data Dot { kind: DotKind, income: Hundredths, wildlife: Int }

fn Dot.new(kind: DotKind, stand: [Tree], plan: Plan, units: Units) -> Dot {
  outcome = Thinning(stand, marking_of(plan), units)
  Dot { kind, income: timber_value(outcome.cut), wildlife: wildlife_worth(outcome.kept) }
}

fn dots_for(class_results: Results, named_plans: NamedPlans, units: Units) -> List<Dot> {
  stand = class_results.splits.map(split => split.tree)
  var dots = class_results.plans.map(plan => Dot {
    kind: kind_of(plan.verdict),
    income: plan.income,
    wildlife: plan.wildlife_kept,
  })

  dots.push(Dot(:forester, stand, named_plans.forester, units))
  if named_plans.own is some(own) { dots.push(Dot(:own, stand, own, units)) }
  dots
}

pub view TradeOff(class_results: Results, named_plans: NamedPlans, plot: Details) {
  live dots = dots_for(class_results, named_plans, plot.units)
  live most_income = @dots.map(dot => dot.income.units).max() else 0
  live least_wildlife = @dots.map(dot => dot.wildlife).min() else 0
  live most_wildlife = @dots.map(dot => dot.wildlife).max() else 0

  <figure class="trade-off">
    <div class="axis up">
      <div>"{@most_wildlife}"</div>
      <div class="name">"Wildlife points kept"</div>
      <div>"{@least_wildlife}"</div>
    </div>
    <ul class="field">
      for i, dot in @dots key i {
        words: Text = "{dot.kind.label}: {figures.money(dot.income, plot)}, wildlife {dot.wildlife}"
        <li
          class="dot dot-{dot.kind.name}"
          style.left="{percent_along(dot.income.units, 0, @most_income)}%"
          style.bottom="{percent_along(dot.wildlife, @least_wildlife, @most_wildlife)}%"
          tabindex="0"
          data-tip={markup.attribute_text(words)}
        >
          <span class="sr-only">{words}</span>
        </li>
      }
    </ul>
    <div class="axis across">
      <div>{figures.money(0, plot)}</div>
      <div>"Timber harvested"</div>
      <div>{figures.money(Hundredths.units(@most_income), plot)}</div>
    </div>
    <figcaption>
      for kind in DotKind.all if @dots.any(dot => dot.kind == kind) {
        <span class="key dot-{kind.name}">{kind.label}</span>
      }
    </figcaption>
  </figure>
}

fn percent_along(value: Int, least: Int, most: Int) -> Int {
  100 * (value - least) / max(1, most - least)
}

// ## The map

table Agreement | label: Str {
  all_kept      | "All kept it"
  most_kept     | "Most kept it"
  contested     | "Divided"
  most_cut      | "Most cut it"
  all_cut       | "All cut it"
}

// A tree is divided if at least a third of the class is on each side.
fn agreement(split: Split) -> Agreement {
  if split.cut == 0 { return :all_kept }
  if split.kept == 0 { return :all_cut }
  if 3 * split.minority() >= split.cut + split.kept { return :contested }
  if split.cut > split.kept { :most_cut } else { :most_kept }
}

pub view ClassMap(splits: List<Split>) {
  live agreements = Map.of(splits, split => (split.tree.number, agreement(split)))

  <PlotMap stand={splits.map(split => split.tree)}>
    view marker(spot) {
      if @agreements.get(spot.tree.number) is some(level) {
        <Marker spot={spot} class="level-{level.name}"/>
      }
    }
    for level in Agreement.all { <span class="key level-{level.name}">{level.label}</span> }
  </PlotMap>
}
