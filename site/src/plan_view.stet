// A plan beside its outcome. A phone has no room for both, so there the outcome opens from a bar.
import icons { Icon }
import widgets/dialog
import widgets/tabs
import ../../share/thinning { Thinning }
import ../../share/tree { Tree, TreeNumber, has_position }
import ../../src/exercises { Exercise }
import ../../src/plans { Plan }
import ./crop_list { CropList }
import ./difference_list { Comparison }
import ./marking_list { MarkingList }
import ./marking_map { MarkingMap }
import ./marks { marking_of }
import ./scorecard { Scorecard, VerdictBadge }
import ./size_chart { SizeChart, Totals }
import ./woodland { BeforeAndAfter }

table Display | label: Str {
  list        | "List"
  map         | "Map"
}

// Only the reader's own plan may be unlocked, since that's the one that the list and the map
// change.
pub view PlanView(
  exercise: Exercise,
  stand: List<Tree>,
  plan: Plan,
  is_trainees: Bool,
  is_locked: Bool,
  on.note: TreeNumber,
  children: view(),
) {
  var is_sheet_open = false

  // Only a draft can have no trees, and most targets would count as met in it.
  if stand.is_empty() {
    <div class="stack">
      children()
      <div class="empty">
        <p>"This plot has no trees yet."</p>
        <a class="button" href="/exercises/{exercise.id}/plot">"Enter the trees"</a>
      </div>
    </div>
    return
  }

  <div class="plan">
    <div class="stack">
      children()
      <ListOrMap has_map={stand.any(has_position)}>
        view map() {
          <MarkingMap exercise={exercise} stand={stand} plan={plan} is_locked={is_locked}/>
        }
        <MarkingList
          exercise={exercise}
          stand={stand}
          plan={plan}
          is_locked={is_locked}
          on.note={on.note(value)}
        />
      </ListOrMap>
    </div>
    <aside class="card stack outcome" aria-label="Outcome">
      <Summary exercise={exercise} stand={stand} plan={plan}/>
      <Outcome exercise={exercise} stand={stand} plan={plan} is_trainees={is_trainees}/>
    </aside>
    <div class="outcome-bar">
      <Summary exercise={exercise} stand={stand} plan={plan}/>
      <button on.click={@is_sheet_open = true}><Icon name={icons.trees}/>"Outcome"</button>
    </div>
  </div>
  if @is_sheet_open {
    <dialog.Sheet side={:bottom} aria-label="Outcome" on.close={@is_sheet_open = false}>
      <div class="stack">
        <div class="sheet-top">
          <Summary exercise={exercise} stand={stand} plan={plan}/>
          <button class="icon ghost" aria-label="Close" on.click={@is_sheet_open = false}>
            <Icon name={icons.x}/>
          </button>
        </div>
        <Outcome exercise={exercise} stand={stand} plan={plan} is_trainees={is_trainees}/>
      </div>
    </dialog.Sheet>
  }
}

view ListOrMap(has_map: Bool, map: view(), children: view()) {
  var display = Display.list

  if has_map {
    <tabs.Tabs
      id="trees"
      aria-label="Show the trees as"
      items={Display.all}
      selected={@display}
      on.select={@display = value}
    >
      view label(choice) { {choice.label} }
    </tabs.Tabs>
    <tabs.Panel id="trees">
      if @display is :map { map() } else { children() }
    </tabs.Panel>
  } else {
    children()
  }
}

view Summary(exercise: Exercise, stand: List<Tree>, plan: Plan) {
  live outcome = Thinning(stand, marking_of(plan), exercise.details.units)
  live verdict = thinning.verdict(stand, marking_of(plan), exercise.targets, exercise.details.units)
  live met = exercise.targets.count(target => @outcome.meets(target))

  <div class="summary" role="status">
    <strong>"{@outcome.cut.size} cut, {@outcome.kept.size} kept"</strong>
    <VerdictBadge verdict={@verdict} met={@met} target_count={exercise.targets.size}/>
  </div>
}

view Outcome(exercise: Exercise, stand: List<Tree>, plan: Plan, is_trainees: Bool) {
  live outcome = Thinning(stand, marking_of(plan), exercise.details.units)

  <BeforeAndAfter stand={stand} cut={plan.cut} starred={plan.starred}/>
  <Scorecard thinning={@outcome} targets={exercise.targets} plot={exercise.details}/>
  <CropList thinning={@outcome} targets={exercise.targets} plot={exercise.details}/>

  // Until closing, the server refuses a trainee the forester's plan.
  if is_trainees and (exercise.is_mine or exercise.stage is :closed) {
    <Comparison exercise={exercise} stand={stand} plan={plan}/>
  }
  <SizeChart thinning={@outcome} plot={exercise.details}/>
  <Totals thinning={@outcome} plot={exercise.details}/>
}
