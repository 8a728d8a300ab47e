import ./oak_bank { marking, placed }
import ./target { Release }
import ./tree { Tenths }
import ./plot { Hundredths }

// Trees 2 and 5 are just near enough to tree 1. Tree 3 is just too far, and tree 4 just too thin.
fn near_misses() -> List<Tree> {
  [
    placed(1, 40, 0, 0),
    placed(2, 20, 6, 0),
    placed(3, 20, 0, 6.01),
    placed(4, 19.9, -1, 0),
    placed(5, 40, -4.8, -6.4),
  ]
}

fn crop_tree(number: Int, cut: [Int]) -> CropTree {
  CropTree(near_misses()[number - 1], Thinning(near_misses(), marking(cut), :metric))
}

fn competitors_of(number: Int) -> List<Int> {
  crop_tree(number, [5]).competitors().map(it => Int(it.number))
}

test "a competitor's size and distance are compared exactly, with their limits included" {
  expect competitors_of(1) == [2, 5] and competitors_of(4) == [1]
}

test "in inches and feet, 16 in and 8 in reach 20 ft" {
  crop = placed(1, 16, 0, 0)
  expect competes(placed(2, 8, 20, 0), crop, :us) and competes(placed(2, 8, -12, 16), crop, :us)
  expect not competes(placed(2, 8, 0, 20.01), crop, :us)
}

test "the largest trees can be in opposite corners of the largest plot" {
  expect not competes(placed(2, 999, 5_000, 5_000), placed(1, 999, -5_000, -5_000), each(Units.all))
}

test "a release goes by basal area, and a tree that's already free has none" {
  expect [crop_tree(1, [3, 4]), crop_tree(1, [2]), crop_tree(1, [5]), crop_tree(1, [2, 5])].map(
    it => it.release() else -1
  ) == [0, 200, 800, 1_000]
  expect crop_tree(3, [1]).is_free() and crop_tree(3, [1]).release() is none
}

fn one_of_any(release: Release) -> CropTrees {
  CropTrees { count: 1, species: none, least_value: 0, release }
}

fn released(stand: [Tree], cut: [Int], starred: [Int], wanted: CropTrees) -> Int {
  count_released(Thinning(stand, marking(cut, starred: starred), :metric), wanted)
}

test "a release of just 20% counts at 20%, even if the crop tree crowds another, and not at 21%" {
  starred = [1, 4][..each(1, 2)]
  thinning = Thinning(near_misses(), marking([2], starred: starred), :metric)
  expect thinning.meets(:release_crop(one_of_any(20)))
  expect not thinning.meets(:release_crop(one_of_any(21)))
}

test "only a starred tree counts, and only if none of its competitors is" {
  expect released(near_misses(), [2], [], one_of_any(20)) == 0
  expect released(near_misses(), [2], [1, 5], one_of_any(20)) == 0
}

test "a tree that's worth just the least value counts, if it's of that species" {
  wanted = CropTrees { ..one_of_any(20), species: "Ash" }
  expect released(near_misses(), [2], [1], wanted) == 1
  expect released(near_misses(), [2], [1], CropTrees { ..wanted, least_value: 0.01 }) == 0
  expect released(near_misses(), [2], [1], CropTrees { ..wanted, species: "Oak" }) == 0
}

test "nothing counts while any tree lacks half of its position" {
  var stand = near_misses()
  stand[each(1, 2)].north = none
  expect released(stand, [2], [1], one_of_any(20)) == 0
}

// Drawn trees are crowded together, so that many of them compete.
type Step = Int where 0 <= it <= 12
data Drawn { size: Step, east: Step, north: Step, is_cut: Bool, is_starred: Bool }
type SmallPlot = List<Drawn> where it.size <= 8

// This follows README.md's rules, in centimeters or inches, and uses none of the code that it
// checks.
fn slow_count(plot: [Drawn], release: Release, units: Units) -> Int {
  var count = 0
  for i, crop in plot {
    if crop.is_cut or not crop.is_starred { continue }
    var area = 0, area_cut = 0, has_starred_rival = false
    for j, other in plot {
      (size, other_size) = (3 * crop.size + 6, 3 * other.size + 6)
      steps = F64((crop.east - other.east).pow(2) + (crop.north - other.north).pow(2)).sqrt()
      distance = steps * if units is :metric { 100.0 } else { 5.0 * 12.0 }
      if i == j or 2 * other_size < size or distance > F64(10 * (size + other_size)) { continue }
      area += other_size * other_size
      if other.is_cut {
        area_cut += other_size * other_size
      } else if other.is_starred {
        has_starred_rival = true
      }
    }

    if area > 0 and 100 * area_cut >= release * area and not has_starred_rival { count += 1 }
  }

  count
}

test "as many crop trees count as a slow model says" (
  plot: SmallPlot,
  release: Release,
  units: Units,
) {
  step = if units is :metric { 100 } else { 500 }
  var stand = List<Tree>(), plan = marking([])
  for i, it in plot {
    (east, north) = (Hundredths.units(it.east * step), Hundredths.units(it.north * step))
    stand.push(placed(i + 1, Tenths.units(30 * it.size + 60), east, north))
    if it.is_cut { plan.cut.add(i + 1) } else if it.is_starred { plan.starred.add(i + 1) }
  }

  counted = count_released(Thinning(stand, plan, units), one_of_any(release))
  expect counted == slow_count(plot, release, units)

  // A forester is harmed if they can't open an exercise that this plan would have passed.
  if counted > 0 {
    expect why_out_of_reach(stand, CropTrees { ..one_of_any(release), count: counted }, units)
      is none
  }
}
