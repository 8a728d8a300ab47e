// The trees that the class or its forester chose as crop trees.
import fields
import extra/data_table
import ../../share/division { Split, most_starred_first }
import ../../share/plot { Details }
import ../../share/tree { Tree }
import ./tree_table { TreeCell }

data StarredRow { tree: Tree, starred: Int, cut: Int, is_foresters: Bool }

StarredRow is fields.Fields

pub view StarredTrees(splits: List<Split>, starred_by_forester: Set<Int>, plot: Details) {
  live rows = most_starred_first(splits, starred_by_forester).map(split => StarredRow {
    tree: split.tree,
    starred: split.starred,
    cut: split.cut,
    is_foresters: starred_by_forester.has(split.tree.number),
  })

  live columns = [
    data_table.column("tree.number", "Tree", width: 88),
    data_table.column("tree.species", "Species", cell_class: "card-top"),
    data_table.column("starred", "Starred by"),
    data_table.column("cut", "Cut by"),
    data_table.column("is_foresters", "Forester's crop tree"),
  ]
  live table = data_table.table(@rows, row => "{row.tree.number}", @columns)

  if @rows.is_empty() { return }
  <section class="starred-trees">
    <h2>"Crop trees"</h2>
    <data_table.Table table={@table} label="Crop trees">
      view cell(row, field) {
        match field {
          "starred" => "{row.starred}"
          "cut" => "{row.cut}"
          "is_foresters" => if row.is_foresters { "Yes" } else { "No" }
          else => <TreeCell tree={row.tree} field={field} plot={plot}/>
        }
      }
    </data_table.Table>
    if @table.page_count > 1 { <data_table.Footer table={@table}/> }
  </section>
}
