// Arranges a plot's trees in a picture of it from the south. Heights aren't measured, so they're
// only suggested, from the diameters.
import unicode
import ../../share/tree { Species, Tree, species_in }

pub const width = 600.0
pub const height = 170.0

// What marks a crop tree, here and on the map. Its points are 10 from its middle.
pub const star_outline =
  "M0-10L2.9-4L9.5-3.1L4.8 1.5L5.9 8.1L0 5L-5.9 8.1L-4.8 1.5L-9.5-3.1L-2.9-4Z"

// `x` and `y` are the foot of the trunk. At a scale of 1, a tree is 100 high.
pub data Figure { key number: Int, x: F64, y: F64, scale: F64, is_conifer: Bool, color: Int }

// The farthest come first, so that nearer ones are drawn over them.
pub fn arrange(stand: [Tree]) -> List<Figure> {
  species = species_in(stand)
  across = spread(stand.filter_map(tree => tree.east?.units), stand.size, 618)
  back = spread(stand.filter_map(tree => tree.north?.units), stand.size, 414)
  largest = F64(stand.map(tree => tree.diameter.units).max() else 1)

  // A large plot is seen from farther off, or its trees would hide one another.
  nearness = min(1.0, max(0.4, (60.0 / F64(stand.size)).sqrt()))
  depth = height - 14.0 - 118.0 * nearness
  figures = List.filled_by(stand.size, i => Figure {
    number: stand[i].number,
    x: 26.0 + across[i] * (width - 52.0),
    y: height - 8.0 - back[i] * depth,
    scale: 1.18 * nearness * (F64(stand[i].diameter.units) / largest).sqrt(),
    is_conifer: is_conifer(stand[i].species),
    color: color_of(stand[i].species, species),
  })

  figures.sorted_by(figure => figure.y.to_int_clamped(0, 1_000))
}

// Gives each of `count` trees a place from 0 to 1. Unless they were all measured, they're scattered
// evenly, by steps of `stride` thousandths.
fn spread(measured: [Int], count: Int, stride: Int) -> List<F64> {
  (least, most) = (measured.min() else 0, measured.max() else 0)
  if measured.size < count or least == most {
    return List.filled_by(count, i => F64((500 + i * stride) % 1_001) / 1_000.0)
  }

  measured.map(distance => F64(distance - least) / F64(most - least))
}

// style.css has a class for each of these, from species-0 to species-7.
pub fn color_of(species: Species, all_species: [Species]) -> Int {
  (all_species.find(species) else 0) % 8
}

const conifers: [Str] = [
  "pine", "spruce", "fir", "larch", "tamarack", "hemlock", "cedar", "redcedar", "cypress",
  "redwood", "yew", "juniper", "pinus", "picea", "abies", "larix", "tsuga", "pseudotsuga", "thuja",
  "taxus",
]

fn is_conifer(species: Str) -> Bool {
  name = unicode.lower(species).replace("-", " ")
  name.split(' ').any(word => conifers.has(word))
}
