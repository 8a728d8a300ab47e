import ../../share/oak_bank { measured }

test "north is up, east is right, and both have the same scale" {
  layout = lay_out([
    Tree { ..measured(1, "Oak", 20, 0, 0), east: -10, north: 5 },
    Tree { ..measured(2, "Oak", 60, 0, 0), east: 30, north: 25 },
    Tree { ..measured(3, "Oak", 40, 0, 0), east: 99 },
  ])
  expect layout.spots.map(it => (Int(it.tree.number), it.x, it.y))
    == [(2, 424.0, 24.0), (1, 24.0, 224.0)]
  expect layout.spots[0].radius > layout.spots[1].radius
}

test "every tree that has a position is wholly on the map" (stand: List<Tree>) {
  layout = lay_out(stand)
  expect layout.spots.size == stand.count(has_position)
  for spot in layout.spots {
    expect spot.radius <= spot.x <= layout.width - spot.radius
    expect spot.radius <= spot.y <= layout.height - spot.radius
  }
}

test "a line stops short of both trees' numbers, even if they're in one place" {
  oak = Spot { tree: measured(1, "Oak", 20, 0, 0), x: 10.0, y: 10.0, radius: 10.0 }
  expect line_between(oak, Spot { ..oak, x: 40.0, y: 50.0, radius: 5.0 }) == "M13.6 14.8L38.2 47.6"
  expect line_between(oak, oak) == "M10.0 10.0L10.0 10.0"
}
