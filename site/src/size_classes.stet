// Sorts a plot's trees into classes by diameter, as foresters do to see a stand's structure.
import ../../share/plot { Units }
import ../../share/thinning { Thinning }
import ../../share/tree { Tree }

// The trees from `from` up to, but not including, `to`, in whole centimeters or inches.
pub data SizeClass { key from: Int, to: Int, before: Int, after: Int }

// Any more wouldn't fit on a phone.
const max_classes = 10

// The classes run from the smallest tree to the largest, so they stay put as trees are ticked.
pub fn size_classes(thinning: Thinning, units: Units) -> List<SizeClass> {
  stand = thinning.cut + thinning.kept
  smallest = stand.map(whole_diameter).min() else return []
  largest = stand.map(whole_diameter).max() else return []
  width = class_width(smallest, largest, units)
  List.filled_by(largest / width - smallest / width + 1, i => {
    from = (smallest / width + i) * width
    to = from + width
    SizeClass {
      from,
      to,
      before: count_between(stand, from, to),
      after: count_between(thinning.kept, from, to),
    }
  })
}

fn whole_diameter(tree: Tree) -> Int { tree.diameter.units / 10 }

fn count_between(trees: [Tree], from: Int, to: Int) -> Int {
  trees.count(tree => from <= whole_diameter(tree) < to)
}

fn class_width(smallest: Int, largest: Int, units: Units) -> Int {
  usual: [Int] = if units is :metric { [5, 10, 20, 50] } else { [2, 4, 6, 10] }
  usual.first_where(width => largest / width - smallest / width < max_classes) else 100
}
