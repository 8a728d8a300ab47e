// What a plan does to a plot, and how it's judged. The page and the server both use this, so a
// trainee's screen agrees with their forester's.
import ./crop
import ./plot { Hundredths, Units }
import ./target { Span, Target }
import ./tree { Diameter, Tree, all_have_positions }

// The numbers of the trees that a plan cuts, and of its crop trees.
pub data Marking { cut: Set<Int>, starred: Set<Int> }

pub data Thinning { cut: List<Tree>, kept: List<Tree>, starred: Set<Int>, units: Units }

pub fn Thinning.new(stand: [Tree], marking: Marking, units: Units) -> Thinning {
  // Every tree counts as either cut or kept, and none as both.
  claim result.cut.size + result.kept.size == stand.size
  claim every tree in stand { result.cut.has(tree) == marking.cut.has(tree.number) }
  claim every tree in stand { result.cut.has(tree) != result.kept.has(tree) }

  Thinning {
    cut: stand.filter(tree => marking.cut.has(tree.number)),
    kept: stand.filter(tree => not marking.cut.has(tree.number)),
    starred: marking.starred,
    units,
  }
}

pub fn Thinning.has_all_positions(self) -> Bool {
  all_have_positions(@cut) and all_have_positions(@kept)
}

// ## Totals

// This is in proportion to basal area, which is that of the trunks' cross sections. Leaving out π
// keeps it whole, so a share of it can be compared with a target exactly.
pub fn squared_diameters(trees: [Tree]) -> Int {
  trees.sum(tree => tree.diameter.units * tree.diameter.units)
}

pub fn timber_value(trees: [Tree]) -> Hundredths {
  Hundredths.units(trees.sum(tree => tree.timber_value.units))
}

pub fn wildlife_worth(trees: [Tree]) -> Int { trees.sum(tree => tree.wildlife) }

pub fn count_large(trees: [Tree], diameter: Diameter) -> Int {
  trees.count(tree => tree.diameter >= diameter)
}

pub fn count_species(trees: [Tree], species: Str) -> Int {
  trees.count(tree => tree.species == species)
}

// ## Judging

// What each target asks, with its limits included and nothing rounded. This uses none of the
// functions above, so that a slip in one of them can't change what a target means.
pub spec fn is_met(
  target: Target,
  cut: [Tree],
  kept: [Tree],
  starred: Set<Int>,
  units: Units,
) -> Bool {
  match target {
    :cut_basal_area(span) => {
      area_cut = cut.sum(tree => tree.diameter.units * tree.diameter.units)
      area = area_cut + kept.sum(tree => tree.diameter.units * tree.diameter.units)
      span.least * area <= 100 * area_cut <= span.most * area
    }
    :earn(income) => cut.sum(tree => tree.timber_value.units) >= income.units
    :keep_value(percent) => {
      value_kept = kept.sum(tree => tree.timber_value.units)
      100 * value_kept >= percent * (value_kept + cut.sum(tree => tree.timber_value.units))
    }
    :keep_wildlife(percent) => {
      points_kept = kept.sum(tree => tree.wildlife)
      100 * points_kept >= percent * (points_kept + cut.sum(tree => tree.wildlife))
    }
    :keep_large(large) => kept.count(tree => tree.diameter >= large.diameter) >= large.count
    :keep_species(wanted) => kept.count(tree => tree.species == wanted.species) >= wanted.count
    :keep_every_species => every felled in cut {
      any tree in kept { tree.species == felled.species }
    }
    :release_crop(wanted) =>
      crop.qualifying_count(wanted, cut, kept, starred, units) >= wanted.count
  }
}

pub fn Thinning.meets(self, target: Target) -> Bool {
  claim result == is_met(target, @cut, @kept, @starred, @units)

  match target {
    :cut_basal_area(span) => {
      (cut, kept) = (squared_diameters(@cut), squared_diameters(@kept))
      is_at_least(span.least, cut, kept) and is_at_least(100 - span.most, kept, cut)
    }
    :earn(income) => timber_value(@cut) >= income
    :keep_value(percent) =>
      is_at_least(percent, timber_value(@kept).units, timber_value(@cut).units)
    :keep_wildlife(percent) => is_at_least(percent, wildlife_worth(@kept), wildlife_worth(@cut))
    :keep_large(large) => count_large(@kept, large.diameter) >= large.count
    :keep_species(wanted) => count_species(@kept, wanted.species) >= wanted.count
    :keep_every_species => {
      remaining = Set.of(@kept.map(tree => tree.species))
      @cut.all(tree => remaining.has(tree.species))
    }
    :release_crop(wanted) => crop.count_released(self, wanted) >= wanted.count
  }
}

// Whichever trees are starred, a plan does as well on every target but the one for crop trees.
pub proof fn stars_change_no_other_target(
  stand: [Tree],
  plan: Marking,
  other_stars: Set<Int>,
  target: Target,
  units: Units,
) {
  require target is not :release_crop(_)
  claim Thinning(stand, plan, units).meets(target)
    == Thinning(stand, Marking { ..plan, starred: other_stars }, units).meets(target)
}

// Whether `part` is at least that percentage of itself and the rest together.
fn is_at_least(percent: Int, part: Int, rest: Int) -> Bool { 100 * part >= percent * (part + rest) }

pub type Verdict = meets_targets | misses_targets | cuts_protected

pub fn verdict(stand: [Tree], marking: Marking, targets: [Target], units: Units) -> Verdict {
  spec cut = stand.filter(tree => marking.cut.has(tree.number))
  spec kept = stand.filter(tree => not marking.cut.has(tree.number))

  // Cutting a protected tree fails the plan, whatever else it achieves.
  claim (result is :cuts_protected)
    == any tree in stand { tree.is_protected and marking.cut.has(tree.number) }

  // A plan that passes leaves every protected tree standing.
  claim if result is :meets_targets {
    every tree in stand {
      if tree.is_protected { Thinning(stand, marking, units).kept.has(tree) }
    }
  }

  // Any other plan passes just if it meets each target.
  claim if result is not :cuts_protected {
    (result is :meets_targets)
      == every target in targets { is_met(target, cut, kept, marking.starred, units) }
  }

  thinning = Thinning(stand, marking, units)
  if thinning.cut.any(tree => tree.is_protected) { return :cuts_protected }
  if targets.all(target => thinning.meets(target)) { :meets_targets } else { :misses_targets }
}

// A target is beyond reach if the plot hasn't enough of what it asks for, and some kinds can say
// what's short. One that's within reach may still be too narrow to hit, or clash with another.
pub type Reach = within | beyond(reason: Text?)

pub fn reach(stand: [Tree], target: Target, units: Units) -> Reach {
  claim if target is :release_crop(wanted) {
    (result is :within) == (crop.why_out_of_reach(stand, wanted, units) is none)
  }

  is_within = match target {
    :cut_basal_area(span) =>
      heaviest_thinning(stand, units).meets(:cut_basal_area(Span { ..span, most: 100 }))
    :earn(_) => heaviest_thinning(stand, units).meets(target)
    :release_crop(wanted) => {
      reason = crop.why_out_of_reach(stand, wanted, units) else return :within
      return :beyond(reason)
    }
    else => Thinning(stand, Marking { cut: Set(), starred: Set() }, units).meets(target)
  }

  if is_within { :within } else { :beyond(none) }
}

// Cuts every tree that isn't protected.
pub fn heaviest_thinning(stand: [Tree], units: Units) -> Thinning {
  Thinning {
    cut: stand.filter(tree => not tree.is_protected),
    kept: stand.filter(tree => tree.is_protected),
    starred: Set(),
    units,
  }
}
