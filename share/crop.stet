// Which trees crowd a crop tree, and how much room a plan gives it.
import ./plot { Units }
import ./thinning { Thinning, squared_diameters }
import ./tree { Tree }

// Another tree competes if its diameter is at least half the crop tree's, and they're no further
// apart than ten times the sum of their diameters. Lengths here are in hundredths of a centimeter
// or of an inch.
pub spec fn is_competitor(other: Tree, crop: Tree, units: Units) -> Bool {
  (some(x), some(y), some(crop_x), some(crop_y)) =
    (other.east, other.north, crop.east, crop.north) else return false
  (east, north) = (x.units - crop_x.units, y.units - crop_y.units)
  squared_distance = (east * east + north * north)
    * if units is :metric { 100 * 100 } else { 12 * 12 }
  diameters = other.diameter.units + crop.diameter.units
  other.number != crop.number
    and 2 * other.diameter.units >= crop.diameter.units
    and squared_distance <= (10 * 10) * (10 * 10) * (diameters * diameters)
}

pub fn competes(other: Tree, crop: Tree, units: Units) -> Bool {
  claim result == is_competitor(other, crop, units)

  if other.number == crop.number or 2 * other.diameter.units < crop.diameter.units { return false }
  east = (other.east?.units else return false) - (crop.east?.units else return false)
  north = (other.north?.units else return false) - (crop.north?.units else return false)
  diameters = other.diameter.units + crop.diameter.units

  // Each tenth of a centimeter reaches a hundredth of a meter, and each tenth of an inch reaches
  // 25/3 hundredths of a foot. Comparing squares keeps it all whole, and so exact.
  (squared_distance, squared_reach) = (east * east + north * north, diameters * diameters)
  match units {
    :metric => squared_distance <= squared_reach
    :us => 3 * 3 * squared_distance <= 25 * 25 * squared_reach
  }
}

// `cut` and `kept` are its competitors. They only mean anything if every tree has a position.
pub data CropTree { tree: Tree, cut: List<Tree>, kept: List<Tree> }

pub fn CropTree.new(tree: Tree, thinning: Thinning) -> CropTree {
  claim result.tree == tree
  claim result.cut == thinning.cut.filter(other => is_competitor(other, tree, thinning.units))
  claim result.kept == thinning.kept.filter(other => is_competitor(other, tree, thinning.units))

  CropTree {
    tree,
    cut: thinning.cut.filter(other => competes(other, tree, thinning.units)),
    kept: thinning.kept.filter(other => competes(other, tree, thinning.units)),
  }
}

pub fn CropTree.is_free(self) -> Bool { @cut.is_empty() and @kept.is_empty() }

pub fn CropTree.competitors(self) -> List<Tree> { (@cut + @kept).sorted_by(other => other.number) }

// The share of its competitors' basal area that's cut, in tenths of a percent and rounded down.
pub fn CropTree.release(self) -> Int? {
  if @is_free() { return none }
  area_cut = squared_diameters(@cut)
  1_000 * area_cut / (area_cut + squared_diameters(@kept))
}
