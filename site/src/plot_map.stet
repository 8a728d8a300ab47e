// The plot from above. Each screen draws its own marker for a tree, and its own legend.
import extra/zoomable { Zoom, Zoomable }
import ../../share/tree { Tree, TreeNumber, count_without_position }
import ./map_layout { Spot }
import ./scenery { star_outline }

// The zoom buttons sit in a strip below the trees.
const strip = 46.0

pub view PlotMap(
  stand: List<Tree>,
  marker: view(Spot),
  children: view(),
  underlay: view(List<Spot>) = view(_spots) {},
  edit zoom: Zoom = Zoom.new(),
  ...svg,
) {
  live layout = map_layout.lay_out(stand)
  live missing = count_without_position(stand)

  <figure class="plot-map">
    <Zoomable label="Map of the plot" zoom={edit @zoom} most={map_layout.most_zoom}>
      <svg viewBox="0 0 {@layout.width} {@layout.height + strip}" role="presentation" ...>
        <text x="26" y="{@layout.height + strip / 2.0}" font-size="12">"↑ N"</text>
        underlay(@layout.spots)
        for spot in @layout.spots key spot.tree.number {
          <g transform="translate({spot.x} {spot.y})">marker(spot)</g>
        }
      </svg>
    </Zoomable>
    <figcaption>
      children()
      <span class="key protected">"Protected"</span>
      if @missing > 0 {
        <small>"Not shown: {@missing.with_noun("tree", "trees")} with no position."</small>
      }
      if not @layout.hidden.is_empty() {
        <small>"Too crowded to show: {named(@layout.hidden)}."</small>
      }
    </figcaption>
  </figure>
}

const most_named = 10

fn named(numbers: [TreeNumber]) -> Text {
  first = numbers[..min(numbers.size, most_named)].map(number => Text("{number}")).join(", ")
  if numbers.size == 1 { return "tree {first}" }
  if numbers.size <= most_named { return "trees {first}" }
  "trees {first} and {numbers.size - most_named} more"
}

// A marker that's smaller is drawn at this size and scaled down, so that its outlines shrink too.
const outlined_radius = 10.0

// A tree's circle and number. It takes its color from `--swatch`.
pub view Marker(spot: Spot, is_starred: Bool = false, ...g) {
  live radius = max(spot.radius, outlined_radius)

  <g transform="scale({spot.radius / @radius})" ...>
    if spot.tree.is_protected { <circle class="ring" r="{@radius}"/> }
    <circle class="disc" r="{if spot.tree.is_protected { @radius * 0.85 } else { @radius }}"/>
    if is_starred {
      <path class="star" d={star_outline} transform="scale({@radius / 25.0}) translate(15 -15)"/>
    }
    <text font-size="{min(12.0, @radius * digit_height(spot.tree.number))}">
      "{spot.tree.number}"
    </text>
  </g>
}

// As a share of the radius, so that the number stays inside its circle.
table digit_height(number: TreeNumber) -> F64 {
  1..=99    => 1.1
  100..=999 => 0.8
  else      => 0.6
}
