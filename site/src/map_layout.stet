// Places a plot's trees on a map, to scale and with north at the top.
import ../../share/tree { Tree, TreeNumber, has_position }

// The map's longer side, and the room that's left around the outermost trunks.
const side = 400.0
const margin = 24.0

pub data Spot { tree: Tree, x: F64, y: F64, radius: F64 }

// `hidden` has the trees that there's no room for, in order of number.
pub data MapLayout { width: F64, height: F64, spots: List<Spot>, hidden: List<TreeNumber> = [] }

// This leaves out any tree that has no position.
pub fn lay_out(stand: [Tree]) -> MapLayout {
  // The largest come first, so that they don't cover their neighbors.
  placed = stand.filter(has_position).sorted_by(tree => -tree.diameter.units)
  (easts, norths) =
    (placed.filter_map(it => it.east?.units), placed.filter_map(it => it.north?.units))
  ((west_edge, east_edge), (south_edge, north_edge)) = (edges(easts), edges(norths))
  scale = side / F64(max(1, max(east_edge - west_edge, north_edge - south_edge)))
  left = margin + (side - scale * F64(east_edge - west_edge)) / 2.0
  largest_radius = min(margin - 2.0, 170.0 / F64(max(1, placed.size)).sqrt())
  MapLayout {
    width: side + 2.0 * margin,
    height: scale * F64(north_edge - south_edge) + 2.0 * margin,
    spots: List.filled_by(placed.size, i => Spot {
      tree: placed[i],
      x: left + scale * F64(easts[i] - west_edge),
      y: margin + scale * F64(north_edge - norths[i]),
      radius: largest_radius
        * (0.3 + 0.7 * F64(placed[i].diameter.units) / F64(placed[0].diameter.units)),
    }),
  }
}

// A piece of an SVG path. It stops short of each spot's middle, where the tree's number is.
pub fn line_between(from: Spot, to: Spot) -> Text {
  (across, down) = (to.x - from.x, to.y - from.y)
  length = max(from.radius + to.radius, (across * across + down * down).sqrt())
  (start, end) = (0.6 * from.radius / length, 1.0 - 0.6 * to.radius / length)
  "M{point(from.x + start * across, from.y + start * down)}L{point(from.x + end * across, from.y + end * down)}"
}

fn point(x: F64, y: F64) -> Text { "{x.to_fixed(1)} {y.to_fixed(1)}" }

fn edges(distances: [Int]) -> (Int, Int) { (distances.min() else 0, distances.max() else 0) }
