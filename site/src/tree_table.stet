// The columns and cells that every table of trees has.
import icons { Icon }
import extra/data_table { Column }
import ../../share/plot { Details }
import ../../share/tree { Tree }
import ./figures

// A search only reads numbers and species, so that "24" finds tree 24 and not each one of 24 cm.
pub fn tree_columns() -> List<Column> {
  [
    data_table.column("number", "Tree", width: 88),
    data_table.column("species", "Species", filter: true, cell_class: "card-top"),
    data_table.column("diameter", "Diameter", searchable: false),
    data_table.column("timber_value", "Timber", searchable: false),
    data_table.column("wildlife", "Wildlife", searchable: false),
  ]
}

// The fields of a `Tree` that a table can show.
type ShownField = number | species | diameter | timber_value | wildlife

// A column's field is "diameter" if its rows are trees, and "tree.diameter" if each row holds one.
fn ShownField.new(field: Str) -> ShownField {
  ShownField.from_name(field.strip_prefix("tree.") else field)
    else panic("a table draws its other columns itself")
}

pub view TreeCell(tree: Tree, field: Str, plot: Details) {
  match ShownField(field) {
    :number => <span class="tree-number">"{tree.number}"</span>
    :species => {
      "{tree.species} "
      if tree.is_protected { <ProtectedBadge/> }
    }
    :diameter => "{figures.diameter(tree.diameter, plot)}"
    :timber_value => "{figures.money(tree.timber_value, plot)}"
    :wildlife => "{tree.wildlife}"
  }
}

pub view ProtectedBadge() {
  <span class="badge protected"><Icon name={icons.shield}/>"Protected"</span>
}
