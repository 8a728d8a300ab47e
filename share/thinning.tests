import ./oak_bank { marking }
import ./target { LargeTrees, SpeciesTrees }
import ./tree { TimberValue }

fn cutting(numbers: [Int]) -> Thinning { Thinning(oak_bank.stand(), marking(numbers), :metric) }

test "a tree that isn't ticked is kept, and a tick that has no tree is ignored" {
  thinning = cutting([3, 1, 99])
  expect thinning.cut.map(tree => Int(tree.number)) == [1, 3]
  expect thinning.kept.map(tree => Int(tree.number)) == [2, 4, 7]
}

test "basal area goes by the square of the diameter, and both limits are allowed" {
  expect cutting([2, 3]).meets(:cut_basal_area(Span { least: 25, most: 25 }))
  expect not cutting([2, 3]).meets(:cut_basal_area(Span { least: 26, most: 40 }))
  expect not cutting([2, 3]).meets(:cut_basal_area(Span { least: 10, most: 24 }))
}

test "income counts the trees that are cut, to the cent" {
  expect cutting([2, 3]).meets(:earn(339.50))
  expect not cutting([2, 3]).meets(:earn(339.51))
}

test "shares of timber value and of wildlife worth count the trees that are kept" {
  expect cutting([2]).meets(:keep_value(76)) and not cutting([2]).meets(:keep_value(77))
  expect cutting([2]).meets(:keep_wildlife(90)) and not cutting([2]).meets(:keep_wildlife(91))
}

test "a tree of just the named diameter is large" {
  expect cutting([1]).meets(:keep_large(LargeTrees { count: 2, diameter: 40 }))
  expect not cutting([1]).meets(:keep_large(LargeTrees { count: 2, diameter: 40.1 }))
}

test "a species is kept while enough of its trees are" {
  expect cutting([2]).meets(:keep_species(SpeciesTrees { count: 1, species: "Beech" }))
  expect not cutting([2]).meets(:keep_species(SpeciesTrees { count: 2, species: "Beech" }))
  expect cutting([1, 2]).meets(:keep_every_species)
  expect not cutting([4]).meets(:keep_every_species)
}

test "a plan passes only if it meets every target" {
  expect verdict(oak_bank.stand(), marking([2, 3]), oak_bank.targets(), :metric) is :meets_targets
  expect verdict(oak_bank.stand(), marking([1]), oak_bank.targets(), :metric) is :misses_targets
}

test "cutting a protected tree fails a plan that meets every target" {
  expect cutting([7]).meets(:earn(100))
  expect verdict(oak_bank.stand(), marking([7]), [:earn(100)], :metric) is :cuts_protected
}

test "nothing is lost from a plot that had no wildlife worth" {
  expect Thinning([oak_bank.measured(1, "Ash", 20, 0, 0)], marking([1]), :metric)
    .meets(:keep_wildlife(100))
}

fn reaches(target: Target) -> Bool { reach(oak_bank.stand(), target, :metric) is :within }

test "a target is out of reach if it needs protected trees, or trees that aren't there" {
  expect reaches(:earn(850)) and not reaches(:earn(850.01))
  expect reaches(:cut_basal_area(Span { least: 51, most: 60 }))
  expect not reaches(:cut_basal_area(Span { least: 52, most: 60 }))
  expect not reaches(:keep_species(SpeciesTrees { count: 1, species: "Ash" }))
}

test "a share that's exactly at its limit meets it, and one that's a cent short doesn't" {
  (ash, elm) = (oak_bank.measured(1, "Ash", 20, 500_000, 0), oak_bank.measured(2, "Elm", 20, 0, 0))
  kept_value: TimberValue = each(500_000, 499_999.99)
  thinning = Thinning([ash, Tree { ..elm, timber_value: kept_value }], marking([1]), :metric)
  expect thinning.meets(:keep_value(50)) == (kept_value == 500_000)
}

type SmallPlot = List<Tree> where it.size <= 5

// A forester is harmed if they can't open an exercise that a trainee could have passed.
test "a target is only out of reach if no plan could pass it" (
  drawn: SmallPlot,
  target: Target,
  units: Units,
) {
  stand = List.filled_by(drawn.size, i => Tree { ..drawn[i], number: i + 1 })
  numbers = stand.map(tree => Int(tree.number))

  // In base 3, each tree has a digit that says whether it's left alone, cut or starred.
  plans = List.filled_by(
    Int(3).pow(stand.size),
    digits => marking(
      numbers.filter(number => digits / Int(3).pow(number - 1) % 3 == 1),
      starred: numbers.filter(number => digits / Int(3).pow(number - 1) % 3 == 2),
    ),
  )

  can_pass = plans.any(plan => verdict(stand, plan, [target], units) is :meets_targets)
  is_within_reach = reach(stand, target, units) is :within
  if target is :cut_basal_area(_) or (target is :release_crop(wanted) and wanted.count > 1) {
    // A span can be too narrow to hit, and crop trees can compete with each other.
    expect is_within_reach or not can_pass
  } else {
    expect is_within_reach == can_pass
  }
}
