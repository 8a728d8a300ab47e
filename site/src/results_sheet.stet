// The class's counts as a CSV file. Its first columns are those that an import reads.
import csv
import ../../share/division { Split }
import ../../share/thinning { Marking }
import ../../share/tree { Distance }

const headings: List<Text> = [
  "number", "species", "diameter", "value", "wildlife", "protected", "east", "north",
  "class cut", "class kept", "forester", "class crop", "forester crop",
]

pub fn write(splits: [Split], forester: Marking) -> Text {
  var sheet = csv.Writer.for_people(',', [:general, :words])
  sheet.write_row(headings)
  for split in splits.sorted_by(it => it.tree.number) {
    tree = split.tree
    sheet.write_row([
      "{tree.number}",
      tree.species,
      "{tree.diameter}",
      "{tree.timber_value}",
      "{tree.wildlife}",
      if tree.is_protected { "yes" } else { "no" },
      distance_cell(tree.east),
      distance_cell(tree.north),
      "{split.cut}",
      "{split.kept}",
      if forester.cut.has(tree.number) { "cut" } else { "kept" },
      "{split.starred}",
      if forester.starred.has(tree.number) { "yes" } else { "no" },
    ])
  }

  // Without this mark, Excel misreads accents.
  "\u{feff}{sheet.take_text()}"
}

fn distance_cell(distance: Distance?) -> Text {
  if distance is some(known) { "{known}" } else { "" }
}
