// The plot from above. Each screen draws its own marker for a tree, and its own legend.
import icons { Icon }
import extra/zoomable { Zoom, Zoomable }
import ../../share/crop { competes }
import ../../share/mark { Mark }
import ../../share/plot { Units }
import ../../share/tree { Tree, TreeNumber, has_position, species_in }
import ../../src/plans { Plan }
import ./map_layout { Spot }
import ./map_taps { Tap }
import ./marks { Tick, mark_on }
import ./scenery { color_of, star_outline }

// The zoom buttons sit in a strip below the trees.
const strip = 46.0

pub view PlotMap(
  stand: List<Tree>,
  marker: view(Spot),
  children: view(),
  underlay: view(List<Spot>) = view(_spots) {},
  edit zoom: Zoom = Zoom.new(),
  ...svg,
) {
  live layout = map_layout.lay_out(stand)
  live missing = stand.count(tree => not has_position(tree))

  <figure class="plot-map">
    <Zoomable label="Map of the plot" zoom={edit @zoom} most={map_layout.most_zoom}>
      <svg viewBox="0 0 {@layout.width} {@layout.height + strip}" role="presentation" ...>
        <text x="26" y="{@layout.height + strip / 2.0}" font-size="12">"↑ N"</text>
        underlay(@layout.spots)
        for spot in @layout.spots key spot.tree.number {
          <g transform="translate({spot.x} {spot.y})">marker(spot)</g>
        }
      </svg>
    </Zoomable>
    <figcaption>
      children()
      <span class="key protected">"Protected"</span>
      if @missing > 0 {
        <small>"Not shown: {@missing.with_noun("tree", "trees")} with no position."</small>
      }
      if not @layout.hidden.is_empty() {
        <small>"Too crowded to show: {named(@layout.hidden)}."</small>
      }
    </figcaption>
  </figure>
}

const most_named = 10

fn named(numbers: [TreeNumber]) -> Text {
  first = numbers[..min(numbers.size, most_named)].map(number => Text("{number}")).join(", ")
  if numbers.size == 1 { return "tree {first}" }
  if numbers.size <= most_named { return "trees {first}" }
  "trees {first} and {numbers.size - most_named} more"
}

// A marker that's smaller is drawn at this size and scaled down, so that its outlines shrink too.
const outlined_radius = 10.0

// A tree's circle and number. It takes its color from `--swatch`.
pub view Marker(spot: Spot, is_starred: Bool = false, ...g) {
  live radius = max(spot.radius, outlined_radius)

  <g transform="scale({spot.radius / @radius})" ...>
    if spot.tree.is_protected { <circle class="ring" r="{@radius}"/> }
    <circle class="disc" r="{if spot.tree.is_protected { @radius * 0.85 } else { @radius }}"/>
    if is_starred {
      <path class="star" d={star_outline} transform="scale({@radius / 25.0}) translate(15 -15)"/>
    }
    <text font-size="{min(12.0, @radius * digit_height(spot.tree.number))}">
      "{spot.tree.number}"
    </text>
  </g>
}

// As a share of the radius, so that the number stays inside its circle.
table digit_height(number: TreeNumber) -> F64 {
  1..=99    => 1.1
  100..=999 => 0.8
  else      => 0.6
}

// What a tap on the map does.
table Tool | verb: Str | mark: Mark {
  cut      | "Cut"     | :cut
  star     | "Star"    | :crop
}

// The tree that a finger or the mouse went down on, if any, and the zoom at that time.
data Press { number: TreeNumber?, zoom: Zoom, time: F64 }

// A tree is ticked or starred by tapping it, or with the space bar, which gives `on.tick`. A double
// tap gives `on.tap`, and then `on.take_back` with the mark that the tree had.
pub view TickMap(
  stand: List<Tree>,
  plan: Plan,
  units: Units,
  is_locked: Bool,
  on.tick: Tick,
  on.tap: Tick,
  on.take_back: Tick,
) {
  var tool = Tool.cut
  var zoom = Zoom.new()
  var last_press: Press? = none
  var last_tap: Tap? = none
  live all_species = species_in(stand)
  live has_stars = not plan.starred.is_empty()
  live has_links = @has_stars and stand.all(has_position)

  fn flipped(number: TreeNumber) -> Tick {
    Tick { number, mark: mark_on(plan, number).after_pressing(@tool.mark) }
  }

  fn press_space(number: TreeNumber) {
    if is_locked { return }
    @last_tap = none
    on.tick(flipped(number))
  }

  fn press(number: TreeNumber?, event: PointerEvent) {
    @last_press = Press { number, zoom: @zoom, time: event.time_stamp }
  }

  // This has to hear every click, so the page is told not to drop any as a double press.
  fn tap(clicked: TreeNumber?, event: PointerEvent) {
    if is_locked { return }

    // A click may come with no press of its own, as from a screen reader.
    start = if @last_press is some(it) and map_taps.is_quick(it.time, event.time_stamp) {
      copy it
    } else {
      Press { number: clicked, zoom: @zoom, time: event.time_stamp }
    }

    // The map zooms before the click comes, which may put another tree under it.
    has_zoomed = @zoom != start.zoom
    number = if has_zoomed { start.number } else { clicked }
    this_tap = Tap {
      tree: number.map(it => Tick { number: it, mark: mark_on(plan, it) }),
      time: event.time_stamp,
    }

    if @last_tap is some(first)
        and map_taps.is_double(first, this_tap, has_zoomed, event.click_count) {
      if first.tree is some(tree) { on.take_back(tree) }
      @last_tap = none
      return
    }

    @last_tap = this_tap
    tapped = number else return
    if has_zoomed { @zoom = start.zoom }
    on.tap(flipped(tapped))
  }

  if not is_locked {
    <div class="segmented map-tools" role="group" aria-label="What a tap does">
      for choice in Tool.all {
        <button
          aria-pressed={choice == @tool}
          on.click={
            @tool = choice
            @last_tap = none
          }
        >
          <Icon name={if choice is :star { icons.star } else { icons.axe }}/>
          "{choice.verb} trees"
        </button>
      }
    </div>
  }
  <PlotMap
    stand={stand}
    zoom={edit @zoom}
    data-allow-double-press=""
    on.pointerdown={if event.target_is_self { press(none, event) }}
    on.click={if event.target_is_self { tap(none, event) }}
  >
    view underlay(spots) {
      if @has_links {
        for spot in spots key spot.tree.number {
          if plan.starred.has(spot.tree.number) { <Links crop={spot} spots={spots} units={units}/> }
        }
      }
    }
    view marker(spot) {
      (number, mark) = (spot.tree.number, mark_on(plan, spot.tree.number))
      <Marker
        spot={spot}
        is_starred={mark is :crop}
        class="species-{color_of(spot.tree.species, @all_species)}"
        class.cut={mark is :cut}
        class.crop={mark is :crop}
        class.tickable={not is_locked}
        role="checkbox"
        tabindex="0"
        aria-label="{@tool.verb} tree {number}"
        aria-checked={mark == @tool.mark}
        aria-disabled={is_locked}
        data-allow-double-press=""
        on.pointerdown={press(number, event)}
        on.click={tap(number, event)}
        on.keydown.space.prevent={press_space(number)}
      />
    }
    for species in @all_species {
      <span class="key species-{color_of(species, @all_species)}">{species}</span>
    }
    <span class="key cut">"Cut"</span>
    if @has_stars { <span class="key crop">"Crop tree"</span> }
    if @has_links { <span class="key joined">"Its competitor"</span> }
  </PlotMap>
}

// A line from a crop tree to each of its competitors.
view Links(crop: Spot, spots: List<Spot>, units: Units) {
  live lines = spots
    .filter(other => competes(other.tree, crop.tree, units))
    .map(other => map_layout.line_between(crop, other))

  <path
    class="links"
    data-tree="{crop.tree.number}"
    stroke-width="{min(1.5, crop.radius / 4.0)}"
    d={@lines.join("")}
  />
}
