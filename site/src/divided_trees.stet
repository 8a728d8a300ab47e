// How the class split over each tree, beside what the forester and the reader chose.
import browser
import fields
import icons { Icon }
import extra/data_table { Column, DataTable }
import ../../share/division { Split }
import ../../share/plot { Details }
import ../../share/tree { Tree }
import ../../src/plans { Plan }
import ./figures
import ./marks { marking_of }
import ./results_sheet
import ./tree_table { ProtectedBadge, TreeCell, tree_columns }

// `own` is none if the reader is the forester.
pub data Choices { forester: Plan, own: Plan? }

table Choice | label: Str {
  cut        | "Cut"
  kept       | "Kept"
}

fn choice_in(plan: Plan, tree: Tree) -> Choice {
  if plan.cut.has(tree.number) { :cut } else { :kept }
}

// About as many as a class has time to walk back to.
const max_cards = 6

pub view DividedTrees(splits: List<Split>, choices: Choices, plot: Details) {
  live divided = splits.filter(split => split.minority() > 0)

  if @divided.is_empty() { <p class="empty">"The class agreed on every tree."</p> }
  <ol class="divided">
    for split in @divided[..min(max_cards, @divided.size)] key split.tree.number {
      <DividedTree split={split} choices={choices} plot={plot}/>
    }
  </ol>
}

view DividedTree(split: Split, choices: Choices, plot: Details) {
  live tree = split.tree

  <li class="card">
    <div class="which">
      <span class="tree-number tag">"{@tree.number}"</span>
      <div>
        <h3>
          "{@tree.species} " if @tree.is_protected { <ProtectedBadge/> }
        </h3>
        <p class="muted">{figures.measurements(@tree, plot)}</p>
      </div>
    </div>
    <SplitBar cut={split.cut} kept={split.kept}/>
    <Opinion who="The forester" plan={choices.forester} tree={@tree}/>
    if choices.own is some(own) { <Opinion who="You" plan={own} tree={@tree}/> }
  </li>
}

view Opinion(who: Str, plan: Plan, tree: Tree) {
  live choice = choice_in(plan, tree)

  <p>
    "{who} " <strong class="was-{@choice.name}">{@choice.name}</strong> " it. "
    if plan.notes.get(tree.number) is some(note) { <span class="note muted">"“{note}”"</span> }
  </p>
}

view SplitBar(cut: Int, kept: Int) {
  <div class="split-bar">
    <div class="was-cut">"{cut} cut"</div>
    <div class="track"><div style.width="{100 * cut / max(1, cut + kept)}%"></div></div>
    <div class="was-kept">"{kept} kept"</div>
  </div>
}

data SplitRow { tree: Tree, cut: Int, kept: Int, forester: Choice, own: Choice? }

SplitRow is fields.Fields

pub view SplitTable(splits: List<Split>, choices: Choices, plot: Details) {
  live rows = splits.map(split => SplitRow {
    tree: split.tree,
    cut: split.cut,
    kept: split.kept,
    forester: choice_in(choices.forester, split.tree),
    own: choices.own.map(own => choice_in(own, split.tree)),
  })

  live columns = split_columns(has_own: choices.own is not none)
  live table = data_table.table(@rows, row => "{row.tree.number}", @columns)

  <DataTable table={@table} label="Every tree">
    view buttons() {
      <button
        on.click={Files.download(
          File([results_sheet.write(splits, marking_of(choices.forester))], "results.csv")
        )}
      >
        <Icon name={icons.download}/>
        "Download"
      </button>
    }
    view cell(row, field) {
      match field {
        "cut" => <SplitBar cut={row.cut} kept={row.kept}/>
        "forester" => <ChoiceWord choice={row.forester}/>
        "own" => if row.own is some(own) { <ChoiceWord choice={own}/> }
        else => <TreeCell
          tree={row.tree}
          field={field.strip_prefix("tree.") else field}
          plot={plot}
        />
      }
    }
  </DataTable>
}

view ChoiceWord(choice: Choice) { <span class="was-{choice.name}">{choice.label}</span> }

fn split_columns(has_own: Bool) -> List<Column> {
  var columns = tree_columns().map(column => Column { ..column, field: "tree.{column.field}" })
  columns.push(data_table.column("cut", "Class", searchable: false))
  columns.push(data_table.column("forester", "Forester", filter: true, searchable: false))
  if has_own {
    columns.push(data_table.column("own", "You", filter: true, searchable: false))
  }

  columns
}
