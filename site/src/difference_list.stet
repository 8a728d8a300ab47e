// The trees that a trainee and the forester marked differently.
import extra/data_table
import ../../share/comparison { Difference }
import ../../share/mark { Mark }
import ../../share/plot { Details }
import ../../share/tree { Tree }
import ../../src/exercises { Exercise }
import ../../src/plans { Plan }
import ./marks { marking_of }
import ./tree_table { TreeCell }

pub view Comparison(exercise: Exercise, stand: List<Tree>, plan: Plan) {
  live answer = Server.plans.foresters(exercise.id)

  foresters = @answer else return
  found = comparison.differences(stand, marking_of(plan), marking_of(foresters))

  <div class="stack comparison">
    <h2>"Compared with the forester"</h2>
    if found is some(differences) {
      if differences.is_empty() {
        <p>"Differs on no trees"</p>
      } else {
        <p>
          "Differs on {differences.size.with_commas()} of {stand.size.with_noun("tree", "trees")}"
        </p>
        <DifferenceTable differences={differences} plot={exercise.details}/>
      }
    } else {
      <p>"The forester hasn't marked any trees"</p>
    }
  </div>
}

view DifferenceTable(differences: List<Difference>, plot: Details) {
  live columns = [
    data_table.column("tree.number", "Tree", sortable: false),
    data_table.column("tree.species", "Species", sortable: false, cell_class: "card-top"),
    data_table.column("tree.diameter", "Diameter", sortable: false),
    data_table.column("trainee", "This plan", sortable: false),
    data_table.column("forester", "Forester", sortable: false),
  ]
  live table = data_table.table(differences, it => "{it.tree.number}", @columns)

  <data_table.Table table={@table} label="Differences">
    view cell(difference, field) {
      match field {
        "trainee" => <MarkWords mark={difference.trainee}/>
        "forester" => <MarkWords mark={difference.forester}/>
        else => <TreeCell tree={difference.tree} field={field} plot={plot}/>
      }
    }
  </data_table.Table>
  if @table.page_count > 1 {
    <data_table.Footer table={@table} label="Pages of differences"/>
  }
}

view MarkWords(mark: Mark) {
  match mark {
    :kept => "kept"
    :cut => <strong class="cut">"cut"</strong>
    :crop => <strong class="crop">"crop tree"</strong>
  }
}
