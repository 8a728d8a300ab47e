// Places a plot's trees on a map, to scale and with north at the top.
import math { tau }
import ../../share/tree { Tree, TreeNumber, has_position }

// The map's longer side, and the room that's left around the outermost trunks.
const side = 400.0
const margin = 24.0

// A marker this small can be read and tapped on a phone, at the largest zoom.
const least_radius = 2.0
pub const most_zoom = 16.0

// How far a marker's ring and star go, for each unit of its radius.
const reach = 1.25
const least_gap = 2.0 * reach * least_radius

// Where a crowded marker may move to, which is three circles of places around its true one.
data Move { steps: Int, across: F64, down: F64 }

const most_steps = 3
const moves: List<Move> = circles_of_moves()

fn circles_of_moves() -> List<Move> {
  var found: List<Move> = [Move { steps: 0, across: 0.0, down: 0.0 }]
  for steps in 1..=most_steps {
    for i in 0..6 * steps {
      (length, angle) = (F64(steps) * least_gap, tau * F64(i) / F64(6 * steps))
      found.push(Move { steps, across: length * angle.cos(), down: length * angle.sin() })
    }
  }

  found
}

pub data Spot { tree: Tree, x: F64, y: F64, radius: F64 }

// `hidden` has the trees that there's no room for, in order of number.
pub data MapLayout { width: F64, height: F64, spots: List<Spot>, hidden: List<TreeNumber> }

// This leaves out any tree that has no position.
pub fn lay_out(stand: [Tree]) -> MapLayout {
  // The largest come first, so it's the smaller trees that make way.
  placed = stand.filter(has_position).sorted_by(tree => -tree.diameter.units)
  (easts, norths) =
    (placed.filter_map(it => it.east?.units), placed.filter_map(it => it.north?.units))
  ((west_edge, east_edge), (south_edge, north_edge)) = (edges(easts), edges(norths))
  scale = side / F64(max(1, max(east_edge - west_edge, north_edge - south_edge)))
  left = margin + (side - scale * F64(east_edge - west_edge)) / 2.0
  largest_radius = min(margin - 2.0, 170.0 / F64(max(1, placed.size)).sqrt())
  (width, height) = (side + 2.0 * margin, scale * F64(north_edge - south_edge) + 2.0 * margin)
  var spots = List<Spot>(), hidden = List<TreeNumber>()
  for i, tree in placed {
    size = 0.3 + 0.7 * F64(tree.diameter.units) / F64(placed[0].diameter.units)
    true_spot = Spot {
      tree,
      x: left + scale * F64(easts[i] - west_edge),
      y: margin + scale * F64(north_edge - norths[i]),
      radius: max(least_radius, largest_radius * size),
    }

    if find_room(true_spot, spots) is some(spot) {
      spots.push(spot)
    } else {
      hidden.push(tree.number)
    }
  }

  MapLayout { width, height, spots: shrunk_to_fit(spots, width, height), hidden: hidden.sorted() }
}

fn distance(across: F64, down: F64) -> F64 { (across * across + down * down).sqrt() }

// Any closer, and a marker moves rather than have both shrink further.
fn wanted_gap(a: Spot, b: Spot) -> F64 { max(least_gap, 0.6 * reach * (a.radius + b.radius)) }

// Returns the nearest place that has all the room wanted, or else the one with the most. It's none
// if even the smallest marker would fit in none of them.
fn find_room(spot: Spot, others: [Spot]) -> Spot? {
  near = others.filter(other => {
    distance(other.x - spot.x, other.y - spot.y)
      < F64(most_steps) * least_gap + wanted_gap(spot, other)
  })

  var best: Move? = none, most_room = 0.0
  for move in moves {
    if most_room >= 1.0 and best?.steps != move.steps { break }
    room = room_at(spot, move, near) else continue
    if room > most_room { (best, most_room) = (move, room) }
  }

  best.map(move => Spot { ..spot, x: spot.x + move.across, y: spot.y + move.down })
}

// The narrowest gap that the move leaves, where 1 is what's wanted, or none if it's too narrow.
fn room_at(spot: Spot, move: Move, near: [Spot]) -> F64? {
  var room = 2.0
  for other in near {
    gap = distance(spot.x + move.across - other.x, spot.y + move.down - other.y) + rounding
    if gap < least_gap { return none }
    room = min(room, gap / wanted_gap(spot, other))
  }

  room
}

// Two moves may be exactly the least gap apart.
const rounding = 1e-9

// Two markers that would touch each give up the same share of what they can spare.
fn shrunk_to_fit(spots: [Spot], width: F64, height: F64) -> List<Spot> {
  var shares = List.filled(spots.size, 1.0)
  for i, a in spots {
    for j, b in spots[..i] {
      room = max(least_gap, distance(a.x - b.x, a.y - b.y)) / reach
      if room >= a.radius + b.radius { continue }
      share = (room - 2.0 * least_radius) / (a.radius + b.radius - 2.0 * least_radius)
      (shares[i], shares[j]) = (min(shares[i], share), min(shares[j], share))
    }
  }

  List.filled_by(spots.size, i => {
    spot = spots[i]
    to_edge = min(min(spot.x, width - spot.x), min(spot.y, height - spot.y))
    Spot {
      ..spot,
      radius: min(to_edge - 2.0, least_radius + shares[i] * (spot.radius - least_radius)),
    }
  })
}

// A piece of an SVG path. It stops short of each spot's middle, where the tree's number is.
pub fn line_between(from: Spot, to: Spot) -> Text {
  (across, down) = (to.x - from.x, to.y - from.y)
  length = max(from.radius + to.radius, distance(across, down))
  (start, end) = (0.6 * from.radius / length, 1.0 - 0.6 * to.radius / length)
  "M{point(from.x + start * across, from.y + start * down)}L{point(from.x + end * across, from.y + end * down)}"
}

fn point(x: F64, y: F64) -> Text { "{x.to_fixed(1)} {y.to_fixed(1)}" }

fn edges(distances: [Int]) -> (Int, Int) { (distances.min() else 0, distances.max() else 0) }
