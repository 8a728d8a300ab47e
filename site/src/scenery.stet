// Arranges a plot's trees in a picture of it from the south. Heights aren't measured, so they're
// only suggested, from the diameters.
import unicode
import ../../share/tree { Species, Tree, species_in }

pub const width = 600.0
pub const height = 170.0
const margin = 26.0  // No trunk is nearer than this to either side.

// What marks a crop tree, here and on the map. Its points are 10 from its middle.
pub const star_outline =
  "M0-10L2.9-4L9.5-3.1L4.8 1.5L5.9 8.1L0 5L-5.9 8.1L-4.8 1.5L-9.5-3.1L-2.9-4Z"

// How far up its tree a star's middle is, at a scale of 1.
pub const star_height = 72.0

// `x` and `y` are the foot of the trunk. At a scale of 1, a tree is 100 high and up to 50 wide.
pub data Figure { key number: Int, x: F64, y: F64, scale: F64, is_conifer: Bool, color: Int }

// The farthest come first, so that nearer ones are drawn over them.
pub fn arrange(stand: [Tree]) -> List<Figure> {
  species = species_in(stand)
  across = spread(stand.filter_map(tree => tree.east?.units), stand.size, 618)
  back = spread(stand.filter_map(tree => tree.north?.units), stand.size, 414)
  largest = F64(stand.map(tree => tree.diameter.units).max() else 1)

  // A large plot is seen from farther off, or its trees would hide one another.
  nearness = min(1.0, max(0.4, (60.0 / F64(stand.size)).sqrt()))
  depth = height - 14.0 - 118.0 * nearness
  figures = List.filled_by(stand.size, i => Figure {
    number: stand[i].number,
    x: margin + across[i] * (width - 2.0 * margin),
    y: height - 8.0 - back[i] * depth,
    scale: 1.18 * nearness * (F64(stand[i].diameter.units) / largest).sqrt(),
    is_conifer: is_conifer(stand[i].species),
    color: color_of(stand[i].species, species),
  })

  figures.sorted_by(figure => figure.y.to_int_clamped(0, 1_000))
}

// Gives each of `count` trees a place from 0 to 1. Unless they were all measured, they're scattered
// evenly, by steps of `stride` thousandths.
fn spread(measured: [Int], count: Int, stride: Int) -> List<F64> {
  (least, most) = (measured.min() else 0, measured.max() else 0)
  if measured.size < count or least == most {
    return List.filled_by(count, i => F64((500 + i * stride) % 1_001) / 1_000.0)
  }

  measured.map(distance => F64(distance - least) / F64(most - least))
}

// ## Crop trees

// Puts the crop trees in front of the rest, and far enough apart that none hides another's star.
// If there's no room for that, the whole woodland is drawn smaller.
pub fn with_stars_in_view(take figures: List<Figure>, starred: Set<Int>) -> List<Figure> {
  loop {
    if spaced_out(figures.filter(figure => starred.has(figure.number))) is some(crop) {
      return figures.filter(figure => not starred.has(figure.number)) + crop
    }

    for edit figure in figures { figure.scale *= 0.8 }
  }
}

// The nearest tree stays where it is, and each of the others steps clear of those in front of it.
fn spaced_out(crop: [Figure]) -> List<Figure>? {
  var placed = List<Figure>()
  for figure in reverse crop {
    x = try nearest_clear_place(figure, placed)
    placed.push(Figure { ..figure, x })
  }

  placed.reversed()
}

// The trunk can't stand between these two places without some of its star being hidden.
data Shadow { west: F64, east: F64 }

fn nearest_clear_place(figure: Figure, in_front: [Figure]) -> F64? {
  star_bottom = figure.y - (star_height - 10.0) * figure.scale
  var shadows = in_front.filter(other => other.y - 100.0 * other.scale < star_bottom).map(other => {
    reach = 25.0 * other.scale + 10.0 * figure.scale
    Shadow { west: other.x - reach, east: other.x + reach }
  })

  var west = figure.x, east = figure.x
  shadows.sort_with((a, b) => a.west < b.west)
  for shadow in shadows {
    if shadow.west < east < shadow.east { east = shadow.east }
  }

  shadows.sort_with((a, b) => a.east > b.east)
  for shadow in shadows {
    if shadow.west < west < shadow.east { west = shadow.west }
  }

  nearest_first = if figure.x - west < east - figure.x { [west, east] } else { [east, west] }
  nearest_first.first_where(x => margin <= x <= width - margin)
}

// ## Species

// style.css has a class for each of these, from species-0 to species-7.
pub fn color_of(species: Species, all_species: [Species]) -> Int {
  (all_species.find(species) else 0) % 8
}

const conifers: [Str] = [
  "pine", "spruce", "fir", "larch", "tamarack", "hemlock", "cedar", "redcedar", "cypress",
  "redwood", "yew", "juniper", "pinus", "picea", "abies", "larix", "tsuga", "pseudotsuga", "thuja",
  "taxus",
]

fn is_conifer(species: Str) -> Bool {
  name = unicode.lower(species).replace("-", " ")
  name.split(' ').any(word => conifers.has(word))
}
