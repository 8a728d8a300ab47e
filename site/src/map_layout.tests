import random
import ../../share/oak_bank { measured, placed }
import ../../share/plot { Hundredths }
import ../../share/tree { Tenths }

test "north is up, east is right, and both have the same scale" {
  layout = lay_out([
    Tree { ..measured(1, "Oak", 20, 0, 0), east: -10, north: 5 },
    Tree { ..measured(2, "Oak", 60, 0, 0), east: 30, north: 25 },
    Tree { ..measured(3, "Oak", 40, 0, 0), east: 99 },
  ])
  expect layout.spots.map(it => (Int(it.tree.number), it.x, it.y))
    == [(2, 424.0, 24.0), (1, 24.0, 224.0)]
  expect layout.spots[0].radius > layout.spots[1].radius
}

// Checks what README.md promises of a map, whose longer side is 400 units.
fn check_map(stand: [Tree]) -> ignorable MapLayout {
  (layout, located) = (lay_out(stand), stand.filter(has_position))
  expect (layout.spots.map(it => it.tree.number) + layout.hidden).sorted()
    == located.map(it => it.number).sorted()

  for i, spot in layout.spots {
    expect spot.radius >= 2.0
    expect spot.radius <= spot.x <= layout.width - spot.radius
    expect spot.radius <= spot.y <= layout.height - spot.radius

    // A star reaches a quarter of the radius further than its circle.
    for other in layout.spots[..i] {
      expect apart((spot.x, spot.y), (other.x, other.y)) + 0.001
        >= 1.25 * (spot.radius + other.radius)
    }
  }

  truth = true_places(located)
  for spot in layout.spots {
    expect truth.any(((number, place)) => {
      number == spot.tree.number and apart(place, (spot.x, spot.y)) <= 15.001
    })
  }

  for number in layout.hidden {
    expect truth.any(((its_number, place)) => {
      its_number == number and truth.count(other => apart(other.1, place) <= 40.0) > 8
    })
  }

  layout
}

// Where each tree would be if none were moved.
fn true_places(located: [Tree]) -> List<(TreeNumber, (F64, F64))> {
  easts = located.filter_map(it => it.east.map(east => east.units))
  norths = located.filter_map(it => it.north.map(north => north.units))
  middle = F64((easts.min() else 0) + (easts.max() else 0)) / 2.0
  top = norths.max() else 0
  span = max((easts.max() else 0) - (easts.min() else 0), top - (norths.min() else 0))
  scale = 400.0 / F64(max(1, span))
  List.filled_by(
    located.size,
    i => (
      located[i].number,
      (224.0 + scale * (F64(easts[i]) - middle), 24.0 + scale * F64(top - norths[i])),
    ),
  )
}

fn apart(a: (F64, F64), b: (F64, F64)) -> F64 {
  ((a.0 - b.0) * (a.0 - b.0) + (a.1 - b.1) * (a.1 - b.1)).sqrt()
}

test "every tree that has a position is wholly on the map, or is said to be hidden" (
  stand: List<Tree>,
) {
  check_map(stand)
}

// Trees that stand at random in a square, whose corner and side are in centimeters.
data Clump { east: u8, north: u8, side: u8, extra_trees: u8 }

fn scatter(edit stand: List<Tree>, count: Int, east: Int, north: Int, side: Int) {
  var rng = random.new(u64(stand.size))
  for _ in 0..min(count, 1_000 - stand.size) {
    stand.push(
      placed(
        stand.size + 1,
        Tenths.units(100 + rng.below(800)),
        Hundredths.units(east + rng.below(side + 1)),
        Hundredths.units(north + rng.below(side + 1)),
      )
    )
  }
}

test "however trees are clumped, none covers another, and only a crowd hides one" (
  clumps: List<Clump>,
) {
  var stand = List<Tree>()
  for clump in clumps[..min(6, clumps.size)] {
    scatter(
      edit stand,
      1 + clump.extra_trees % 50,
      8 * Int(clump.east),
      8 * Int(clump.north),
      clump.side,
    )
  }

  check_map(stand)
}

test "1,000 trees that are spread over a plot are all shown" {
  var stand = List<Tree>()
  scatter(edit stand, 1_000, 0, 0, 14_000)
  expect check_map(stand).hidden.is_empty()
}

test "of 1,000 trees at one spot, 37 are shown" {
  var stand = List<Tree>()
  scatter(edit stand, 1_000, 0, 0, 0)
  expect check_map(stand).spots.size == 37
}

test "a line stops short of both trees' numbers, even if they're in one place" {
  oak = Spot { tree: measured(1, "Oak", 20, 0, 0), x: 10.0, y: 10.0, radius: 10.0 }
  expect line_between(oak, Spot { ..oak, x: 40.0, y: 50.0, radius: 5.0 }) == "M13.6 14.8L38.2 47.6"
  expect line_between(oak, oak) == "M10.0 10.0L10.0 10.0"
}
