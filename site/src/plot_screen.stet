// Where a forester enters the plot's trees.
import calls
import icons { Icon }
import extra/data_table { DataTable }
import widgets/dialog
import widgets/menus
import ../../share/plot { Details }
import ../../share/tree { Tree, TreeNumber }
import ../../src/exercises
import ../../src/plans
import ../../src/trees
import ./exercise_layout { ExerciseLayout }
import ./import_dialog { ImportDialog }
import ./tree_forms { NewTreeDialog, TreeDialog, check_numbers_may_change, why_numbers_wait }
import ./tree_table { TreeCell, tree_columns }
import ./unsaved_marks
import ./unsaved_notice { UnsavedNotice }

view PlotScreen(id: Text) at "/exercises/{id}/plot" in ExerciseLayout {
  live exercise = await Server.exercises.one(id)
  live stand = await Server.trees.list(id)
  live plan = await Server.plans.mine(id)
  live is_draft = @exercise.stage is :draft
  var is_adding = false
  var is_importing = false

  if @is_draft {
    <UnsavedNotice exercise={@exercise} saved={@plan}/>
    if unsaved_marks.has_any(id) { <p class="alert warning">{why_numbers_wait}</p> }
  }
  <p class="brief">{@exercise.details.brief}</p>
  <header>
    <h2>{@stand.size.with_noun("tree", "trees")}</h2>
    if @is_draft {
      <button on.click={@is_importing = true}><Icon name={icons.upload}/>"Import"</button>
      <button on.click={@is_adding = true}><Icon name={icons.plus}/>"Add trees"</button>
    }
  </header>
  if @stand.is_empty() {
    <p class="empty">"Add the numbered trees one by one, or import them from a spreadsheet."</p>
  } else {
    <TreeTable id={id} stand={@stand} plot={@exercise.details} is_draft={@is_draft}/>
  }
  if @is_importing {
    <ImportDialog id={id} plot={@exercise.details} on.close={@is_importing = false}/>
  }
  if @is_adding {
    <NewTreeDialog id={id} plot={@exercise.details} stand={@stand} on.close={@is_adding = false}/>
  }
}

view TreeTable(id: Text, stand: List<Tree>, plot: Details, is_draft: Bool) {
  live columns = if is_draft {
    tree_columns() + [data_table.actions_column("Change")]
  } else {
    tree_columns()
  }

  live table = data_table.table(stand, tree => "{tree.number}", @columns)
  var edited: TreeNumber? = none

  <DataTable table={@table} label="Trees">
    view cell(tree, field) {
      if field == "actions" {
        <TreeMenu id={id} tree={tree} on.edit={@edited = tree.number}/>
      } else {
        <TreeCell tree={tree} field={field} plot={plot}/>
      }
    }
  </DataTable>
  if stand.first_where(it => it.number == @edited) is some(tree) {
    <TreeDialog id={id} plot={plot} stand={stand} tree={tree} on.close={@edited = none}/>
  }
}

view TreeMenu(id: Text, tree: Tree, on.edit) {
  live decision = calls.deciding_on(tree)

  fn delete() {
    if await dialog.confirm("Delete tree {tree.number}?", accept: "Delete", is_destructive: true) {
      check_numbers_may_change(id)
      await Server.trees.delete(id, @decision.seen)
    }
  }

  <menus.Menu class="icon ghost small" aria-label="Change tree {tree.number}">
    view label() { <Icon name={icons.ellipsis}/> }
    <menus.MenuItem on.click={on.edit()}>"Edit this tree"</menus.MenuItem>
    <menus.MenuItem disabled={unsaved_marks.has_any(id)} on.click={await delete()}>
      "Delete this tree"
    </menus.MenuItem>
  </menus.Menu>
}
