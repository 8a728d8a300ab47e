// The plot's trees as tiles, which are large enough to tick with a cold thumb.
import icons { Icon }
import extra/data_table { Query }
import ../../share/mark { Mark }
import ../../share/plot { Details }
import ../../share/tree { Tree, TreeNumber }
import ../../src/exercises { Exercise }
import ../../src/plans { Plan }
import ./figures
import ./marks { mark_on }
import ./sending
import ./tree_table { ProtectedBadge, tree_columns }

// Unless it's locked, `plan` is the reader's own.
pub view MarkingList(
  exercise: Exercise,
  stand: List<Tree>,
  plan: Plan,
  is_locked: Bool,
  on.note: TreeNumber,
) {
  var query = Query { page_size: 100 }
  var shows_only_cut = false
  live listed = stand.filter(tree => not @shows_only_cut or plan.cut.has(tree.number))
  live columns = tree_columns()
  live table =
    data_table.table(@listed, tree => "{tree.number}", @columns, @query, on.query: @query = value)

  <div class="stack">
    <div class="tools">
      <data_table.Search table={@table} label="Find a tree"/>
      <select aria-label="Order" value={edit @query.sort}>
        <option value="">"By number"</option>
        <option value="-diameter">"By size"</option>
        <option value="-timber_value">"By value"</option>
        <option value="-wildlife">"By wildlife"</option>
      </select>
      <label><input type="checkbox" role="switch" checked={edit @shows_only_cut}/>"Cut only"</label>
    </div>
    if @table.page.is_empty() { <p class="empty">"There are no trees to show."</p> }
    <ul class="tiles">
      for row in @table.page key row.id {
        <Tile
          tree={row.record}
          plot={exercise.details}
          mark={mark_on(plan, row.record.number)}
          note={plan.notes.get(row.record.number) else ""}
          is_locked={is_locked}
          on.mark={sending.set_mark(exercise.id, row.record.number, value)}
          on.note={on.note(value)}
        />
      }
    </ul>
    if @table.page_count > 1 { <data_table.Footer table={@table}/> }
  </div>
}

view Tile(
  tree: Tree,
  plot: Details,
  mark: Mark,
  note: Str,
  is_locked: Bool,
  on.mark: Mark,
  on.note: TreeNumber,
) {
  live is_cut = mark is :cut

  <li
    class="tile"
    class.cut={@is_cut}
    class.crop={mark is :crop}
    class.forbidden={@is_cut and tree.is_protected}
  >
    <label>
      <span class="tree-number tag">"{tree.number}"</span>
      <div class="facts">
        <div>
          <strong>"{tree.species} "</strong>
          if tree.is_protected { <ProtectedBadge/> }
        </div>
        <div class="muted">{figures.measurements(tree, plot)}</div>
      </div>
      <span class="box-label">"Cut"</span>
      <input
        type="checkbox"
        aria-label="Cut tree {tree.number}"
        checked={@is_cut}
        disabled={is_locked}
        on.change={on.mark(if checked { :cut } else { :kept })}
      />
    </label>
    <button
      class="icon ghost star"
      aria-label="Star tree {tree.number}"
      aria-pressed={mark is :crop}
      disabled={is_locked}
      on.click={on.mark(mark.after_pressing(:crop))}
    >
      <Icon name={icons.star}/>
    </button>
    if not is_locked {
      <button
        class="icon ghost"
        aria-label="Note on tree {tree.number}"
        on.click={on.note(tree.number)}
      >
        <Icon name={icons.message_square_text}/>
      </button>
    }
    if not note.is_empty() { <p class="note">{note}</p> }
  </li>
}
