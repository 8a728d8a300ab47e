// A plot that's small enough to work out by hand, for all the tests.
import ./plot { Details }
import ./target { Span, Target }
import ./thinning { Marking }
import ./tree { Diameter, Distance, Species, TimberValue, Tree, TreeNumber, WildlifeWorth }

pub fn details() -> Details {
  Details { title: "Oak Bank", brief: "Favor the oak.", area: 0.05, units: :metric, currency: :usd }
}

pub fn measured(
  number: TreeNumber,
  species: Species,
  diameter: Diameter,
  timber_value: TimberValue,
  wildlife: WildlifeWorth,
) -> Tree {
  Tree { number, species, diameter, timber_value, wildlife, is_protected: false }
}

pub fn placed(number: TreeNumber, diameter: Diameter, east: Distance, north: Distance) -> Tree {
  Tree { ..measured(number, "Ash", diameter, 0, 0), east, north }
}

pub fn marking(cut: [Int], starred: [Int] = []) -> Marking {
  Marking { cut: Set.of(cut), starred: Set.of(starred) }
}

// The squares of the diameters add up to 10,000, so these have 25%, 16%, 9%, 1% and 49% of the
// basal area. They're worth $1,000 and 20 wildlife points in all.
pub fn stand() -> List<Tree> {
  [
    measured(1, "Oak", 50, 500, 4),
    measured(2, "Beech", 40, 240, 2),
    measured(3, "Beech", 30, 99.50, 1),
    measured(4, "Birch", 10, 10.50, 3),
    Tree { ..measured(7, "Oak", 70, 150, 10), is_protected: true },
  ]
}

// Cutting trees 2 and 3 meets them all. Cutting tree 1 loses too much wildlife worth.
pub fn targets() -> List<Target> {
  [:cut_basal_area(Span { least: 20, most: 30 }), :earn(300), :keep_wildlife(85)]
}
