// The forms that add a tree and correct one.
import calls
import editing { Draft }
import text_search
import widgets/combobox
import widgets/dialog
import widgets/toasts
import ../../share/plot { Details }
import ../../share/tree { Tree, TreeNumber, species_in }
import ../../src/trees
import ./layout { Field }
import ./unsaved_marks

pub const why_numbers_wait =
  "Trees can't be renumbered or deleted while this device has unsaved ticks or stars."

// Another tab may have marked a tree since a dialog was opened.
pub fn check_numbers_may_change(id: Str) {
  if unsaved_marks.has_any(id) { fail calls.invalid(why_numbers_wait) }
}

// This stays open and moves on to the next number, for a forester who is copying a tally sheet.
pub view NewTreeDialog(id: Text, plot: Details, stand: List<Tree>, on.close) {
  live next_number = TreeNumber.of((stand.last()?.number else 0) + 1)
  var draft = Draft<Tree>.blank().preset((edit new) => {
    if @next_number is some(number) { new.number.set(number) }
  })

  <dialog.AlertDialog aria-label="Add trees" on.close={on.close()}>
    <form
      edits={edit @draft}
      key={id}
      on.submit={
        await Server.trees.add(id, form)
        toasts.show("Tree {@draft.number.text()} was added.", kind: :success)
        form.reset()
        Window.focus("species")
      }
    >
      <h2>"Add trees"</h2>
      <TreeFields tree={edit @draft} plot={plot} stand={stand}/>
      <footer>
        <button type="button" on.click={on.close()}>"Done"</button>
        <button class="primary">"Add this tree"</button>
      </footer>
    </form>
  </dialog.AlertDialog>
}

pub view TreeDialog(id: Text, plot: Details, stand: List<Tree>, tree: Tree, on.close) {
  var draft = Draft.of(tree)
  live is_number_fixed = unsaved_marks.has_any(id)

  <dialog.AlertDialog aria-label="Tree {tree.number}" on.close={on.close()}>
    <form
      edits={edit @draft}
      key={tree.number}
      on.submit={
        if @draft.number.value() != tree.number { check_numbers_may_change(id) }
        await Server.trees.update(id, tree.number, form)
        await on.close()
      }
    >
      <h2>"Tree {tree.number}"</h2>
      if @is_number_fixed { <p class="muted">{why_numbers_wait}</p> }
      <TreeFields tree={edit @draft} plot={plot} stand={stand} is_number_fixed={@is_number_fixed}/>
      <footer>
        <button type="button" on.click={on.close()}>"Cancel"</button>
        <button class="primary">"Save"</button>
      </footer>
    </form>
  </dialog.AlertDialog>
}

view TreeFields(
  edit tree: Draft<Tree>,
  plot: Details,
  stand: List<Tree>,
  is_number_fixed: Bool = false,
) {
  live typed = @tree.species.text()
  live matches = species_in(stand).filter(species => text_search.contains(species, @typed))

  <div class="field-pair">
    <Field
      label="Number"
      inputmode="numeric"
      value={edit @tree.number}
      disabled={is_number_fixed}
      required
    />
    <div>
      <label>
        "Species"
        <combobox.Combobox
          id="species"
          text={@typed}
          options={@matches}
          no_options=""
          form-part={edit @tree.species}
          on.input={editing.enter(edit @tree.species, value)}
          on.pick={@tree.species.set(value)}
          autofocus
        >
          view row(species) { {species} }
        </combobox.Combobox>
      </label>
    </div>
    <Field
      label="Diameter ({plot.units.diameter})"
      inputmode="decimal"
      value={edit @tree.diameter}
      required
    />
    <Field
      label="Timber value ({plot.currency.code})"
      inputmode="decimal"
      value={edit @tree.timber_value}
      required
    />
    <Field label="Wildlife points" inputmode="numeric" value={edit @tree.wildlife} required/>
  </div>
  <label>
    <input type="checkbox" checked={edit @tree.is_protected}/>
    "Protected: cutting it fails a plan"
  </label>
  <div class="field-pair">
    <Field label="East ({plot.units.distance})" placeholder="Optional" value={edit @tree.east}/>
    <Field label="North ({plot.units.distance})" placeholder="Optional" value={edit @tree.north}/>
  </div>
  <small class="muted">"Its distances from a corner of the plot put the tree on a map."</small>
}
