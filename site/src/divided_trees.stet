// How the class split over each tree, beside what the forester and the reader chose.
import browser
import fields
import icons { Icon }
import extra/data_table { Column, DataTable }
import ../../share/division { Split }
import ../../share/plot { Details }
import ../../share/tree { Tree }
import ../../src/plans { Plan }
import ./figures
import ./marks { mark_on, marking_of }
import ./named_plans { NamedPlans }
import ./results_sheet
import ./tree_table { ProtectedBadge, TreeCell, tree_columns }

// The class divides over cutting, so unlike a `Mark`, this counts a crop tree as kept. Stars have
// their own table, in starred_trees.stet.
table CutOrKept | label: Str {
  cut           | "Cut"
  kept          | "Kept"
}

fn CutOrKept.new(plan: Plan, tree: Tree) -> CutOrKept {
  if mark_on(plan, tree.number) is :cut { :cut } else { :kept }
}

// About as many as a class has time to walk back to.
const max_cards = 6

pub view DividedTrees(splits: List<Split>, named_plans: NamedPlans, plot: Details) {
  live divided = splits.filter(split => split.minority() > 0)

  if @divided.is_empty() { <p class="empty">"The class agreed on every tree."</p> }
  <ol class="divided">
    for split in @divided[..min(max_cards, @divided.size)] key split.tree.number {
      <DividedTree split={split} named_plans={named_plans} plot={plot}/>
    }
  </ol>
}

view DividedTree(split: Split, named_plans: NamedPlans, plot: Details) {
  live tree = split.tree

  <li class="card">
    <div class="which">
      <span class="tree-number tag">"{@tree.number}"</span>
      <div>
        <h3>
          "{@tree.species} " if @tree.is_protected { <ProtectedBadge/> }
        </h3>
        <p class="muted">{figures.measurements(@tree, plot)}</p>
      </div>
    </div>
    <SplitBar cut={split.cut} kept={split.kept}/>
    <Opinion who="The forester" plan={named_plans.forester} tree={@tree}/>
    if named_plans.own is some(own) { <Opinion who="You" plan={own} tree={@tree}/> }
  </li>
}

view Opinion(who: Str, plan: Plan, tree: Tree) {
  live fate = CutOrKept(plan, tree)

  <p>
    "{who} " <strong class="was-{@fate.name}">{@fate.name}</strong> " it. "
    if plan.notes.get(tree.number) is some(note) { <span class="note muted">"“{note}”"</span> }
  </p>
}

view SplitBar(cut: Int, kept: Int) {
  <div class="split-bar">
    <div class="was-cut">"{cut} cut"</div>
    <div class="track"><div style.width="{100 * cut / max(1, cut + kept)}%"></div></div>
    <div class="was-kept">"{kept} kept"</div>
  </div>
}

data SplitRow { tree: Tree, cut: Int, kept: Int, forester: CutOrKept, own: CutOrKept? }

SplitRow is fields.Fields

pub view SplitTable(splits: List<Split>, named_plans: NamedPlans, plot: Details) {
  live rows = splits.map(split => SplitRow {
    tree: split.tree,
    cut: split.cut,
    kept: split.kept,
    forester: CutOrKept(named_plans.forester, split.tree),
    own: named_plans.own.map(own => CutOrKept(own, split.tree)),
  })

  live columns = split_columns(has_own: named_plans.own is not none)
  live table = data_table.table(@rows, row => "{row.tree.number}", @columns)

  <DataTable table={@table} label="Every tree">
    view buttons() {
      <button
        on.click={Files.download(
          File([results_sheet.write(splits, marking_of(named_plans.forester))], "results.csv")
        )}
      >
        <Icon name={icons.download}/>
        "Download"
      </button>
    }
    view cell(row, field) {
      match field {
        "cut" => <SplitBar cut={row.cut} kept={row.kept}/>
        "forester" => <FateWord fate={row.forester}/>
        "own" => if row.own is some(own) { <FateWord fate={own}/> }
        else => <TreeCell tree={row.tree} field={field} plot={plot}/>
      }
    }
  </DataTable>
}

view FateWord(fate: CutOrKept) { <span class="was-{fate.name}">{fate.label}</span> }

fn split_columns(has_own: Bool) -> List<Column> {
  var columns = tree_columns().map(column => Column { ..column, field: "tree.{column.field}" })
  columns.push(data_table.column("cut", "Class", searchable: false))
  columns.push(data_table.column("forester", "Forester", filter: true, searchable: false))
  if has_own {
    columns.push(data_table.column("own", "You", filter: true, searchable: false))
  }

  columns
}
