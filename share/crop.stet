// Which trees crowd a crop tree, and how much room a plan gives it.
import ./plot { Units }
import ./target { CropTrees }
import ./thinning { Thinning, heaviest_thinning, squared_diameters }
import ./tree { Tree, has_position }

// Another tree competes if its diameter is at least half the crop tree's, and they're no further
// apart than ten times the sum of their diameters. Lengths here are in hundredths of a centimeter
// or of an inch.
pub spec fn is_competitor(other: Tree, crop: Tree, units: Units) -> Bool {
  (some(x), some(y), some(crop_x), some(crop_y)) =
    (other.east, other.north, crop.east, crop.north) else return false
  (east, north) = (x.units - crop_x.units, y.units - crop_y.units)
  squared_distance = (east * east + north * north)
    * if units is :metric { 100 * 100 } else { 12 * 12 }
  diameters = other.diameter.units + crop.diameter.units
  other.number != crop.number
    and 2 * other.diameter.units >= crop.diameter.units
    and squared_distance <= (10 * 10) * (10 * 10) * (diameters * diameters)
}

pub fn competes(other: Tree, crop: Tree, units: Units) -> Bool {
  claim result == is_competitor(other, crop, units)

  if other.number == crop.number or 2 * other.diameter.units < crop.diameter.units { return false }
  east = (other.east?.units else return false) - (crop.east?.units else return false)
  north = (other.north?.units else return false) - (crop.north?.units else return false)
  diameters = other.diameter.units + crop.diameter.units

  // Each tenth of a centimeter reaches a hundredth of a meter, and each tenth of an inch reaches
  // 25/3 hundredths of a foot. Comparing squares keeps it all whole, and so exact.
  (squared_distance, squared_reach) = (east * east + north * north, diameters * diameters)
  match units {
    :metric => squared_distance <= squared_reach
    :us => 3 * 3 * squared_distance <= 25 * 25 * squared_reach
  }
}

// `cut` and `kept` are its competitors. They only mean anything if every tree has a position.
pub data CropTree { tree: Tree, cut: List<Tree>, kept: List<Tree> }

pub fn CropTree.new(tree: Tree, thinning: Thinning) -> CropTree {
  claim result.tree == tree
  claim result.cut == thinning.cut.filter(other => is_competitor(other, tree, thinning.units))
  claim result.kept == thinning.kept.filter(other => is_competitor(other, tree, thinning.units))

  CropTree {
    tree,
    cut: thinning.cut.filter(other => competes(other, tree, thinning.units)),
    kept: thinning.kept.filter(other => competes(other, tree, thinning.units)),
  }
}

pub fn CropTree.is_free(self) -> Bool { @cut.is_empty() and @kept.is_empty() }

pub fn CropTree.competitors(self) -> List<Tree> { (@cut + @kept).sorted_by(other => other.number) }

// The share of its competitors' basal area that's cut, in tenths of a percent and rounded down.
pub fn CropTree.release(self) -> Int? {
  spec felled = @cut.sum(other => other.diameter.units * other.diameter.units)
  spec area = felled + @kept.sum(other => other.diameter.units * other.diameter.units)
  claim (result is none) == (@cut.size + @kept.size == 0)
  claim if result is some(tenths) { tenths * area <= 1_000 * felled < (tenths + 1) * area }

  if @is_free() { return none }
  area_cut = squared_diameters(@cut)
  1_000 * area_cut / (area_cut + squared_diameters(@kept))
}

// ## The target

// What the target asks of one tree in a plot where every tree has a position, with its limits
// included and nothing rounded. Like `is_competitor`, this uses none of the code that it checks.
pub spec fn qualifies(
  tree: Tree,
  wanted: CropTrees,
  cut: [Tree],
  kept: [Tree],
  starred: Set<Int>,
  units: Units,
) -> Bool {
  felled = cut.filter(other => is_competitor(other, tree, units))
  standing = kept.filter(other => is_competitor(other, tree, units))
  area_cut = felled.sum(other => other.diameter.units * other.diameter.units)
  area = area_cut + standing.sum(other => other.diameter.units * other.diameter.units)
  (wanted.species is none or wanted.species == tree.species)
    and tree.timber_value >= wanted.least_value
    and felled.size + standing.size > 0
    and 100 * area_cut >= wanted.release * area
    and every other in standing { not starred.has(other.number) }
}

pub spec fn qualifying_count(
  wanted: CropTrees,
  cut: [Tree],
  kept: [Tree],
  starred: Set<Int>,
  units: Units,
) -> Int {
  is_mapped = every tree in cut { tree.east is not none and tree.north is not none }
    and every tree in kept { tree.east is not none and tree.north is not none }
  if not is_mapped { return 0 }
  kept.count(
    tree => starred.has(tree.number) and qualifies(tree, wanted, cut, kept, starred, units)
  )
}

// Why a crop tree doesn't count.
pub type Shortfall =
  | species
  | value
  | missing_positions
  | no_competitors
  | release
  | starred_competitor

pub fn CropTree.shortfalls(
  self,
  wanted: CropTrees,
  starred: Set<Int>,
  has_all_positions: Bool,
) -> List<Shortfall> {
  spec area_cut = @cut.sum(other => other.diameter.units * other.diameter.units)
  spec area = area_cut + @kept.sum(other => other.diameter.units * other.diameter.units)

  // It gives every reason that applies, and no other.
  claim result.has(:species) == (wanted.species is not none and wanted.species != @tree.species)
  claim result.has(:value) == (@tree.timber_value < wanted.least_value)
  claim result.has(:missing_positions) == not has_all_positions
  claim result.has(:no_competitors) == (has_all_positions and @cut.size + @kept.size == 0)
  claim result.has(:release) == (has_all_positions and 100 * area_cut < wanted.release * area)
  claim result.has(:starred_competitor)
    == (has_all_positions and any other in @kept { starred.has(other.number) })

  var found = List<Shortfall>()
  if wanted.species is some(species) and species != @tree.species { found.push(:species) }
  if @tree.timber_value < wanted.least_value { found.push(:value) }
  if not has_all_positions {
    found.push(:missing_positions)
  } else if @release() is some(tenths) {
    // The target is a whole percentage, so rounding down to a tenth can't take a release past it.
    if tenths < 10 * wanted.release { found.push(:release) }
    if @kept.any(other => starred.has(other.number)) { found.push(:starred_competitor) }
  } else {
    found.push(:no_competitors)
  }

  found
}

// This is for a plot in which every tree has a position.
fn counts(tree: Tree, thinning: Thinning, wanted: CropTrees) -> Bool {
  claim result
    == qualifies(tree, wanted, thinning.cut, thinning.kept, thinning.starred, thinning.units)

  CropTree(tree, thinning).shortfalls(wanted, thinning.starred, has_all_positions: true).is_empty()
}

// How many of a plan's crop trees count toward the target.
pub fn count_released(thinning: Thinning, wanted: CropTrees) -> Int {
  claim result
    == qualifying_count(wanted, thinning.cut, thinning.kept, thinning.starred, thinning.units)

  // Only starred trees count, and nothing is released unless something is cut.
  claim result <= thinning.kept.count(tree => thinning.starred.has(tree.number))
  claim if thinning.cut.is_empty() { result == 0 }

  if not thinning.has_all_positions() { return 0 }
  thinning.kept.count(tree => thinning.starred.has(tree.number) and counts(tree, thinning, wanted))
}

// Each tree is judged alone, with all of its unprotected competitors cut.
pub fn why_out_of_reach(stand: [Tree], wanted: CropTrees, units: Units) -> Text? {
  spec unprotected = stand.filter(tree => not tree.is_protected)
  spec protected = stand.filter(tree => tree.is_protected)
  claim (result is none)
    == (every tree in stand { tree.east is not none and tree.north is not none }
      and stand.count(tree => qualifies(tree, wanted, unprotected, protected, Set(), units))
        >= wanted.count)

  if stand.first_where(tree => not has_position(tree)) is some(unplaced) {
    return "Tree {unplaced.number} has no position, and the crop tree target needs every tree's."
  }

  heaviest = heaviest_thinning(stand, units)
  possible = stand.count(tree => counts(tree, heaviest, wanted))
  if possible >= wanted.count { return none }
  "Too few trees could count as crop trees: {possible} of the {wanted.count} that the target asks for."
}
