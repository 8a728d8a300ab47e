// A plan on the plot's map, where its author cuts and stars trees.
import icons { Icon }
import extra/zoomable { Zoom }
import ../../share/crop { competes }
import ../../share/mark { Mark }
import ../../share/plot { Units }
import ../../share/tree { Tree, TreeNumber, has_position, species_in }
import ../../src/plans { Plan }
import ./map_layout { Spot }
import ./map_taps { Tap }
import ./marks { Tick, mark_on }
import ./plot_map { Marker, PlotMap }
import ./scenery { color_of }

// What a tap on the map does.
table Tool | verb: Str | mark: Mark {
  cut      | "Cut"     | :cut
  star     | "Star"    | :crop
}

// The tree that a finger or the mouse went down on, if any, and the zoom at that time.
data Press { number: TreeNumber?, zoom: Zoom, time: F64 }

// A tree is ticked or starred by tapping it, or with the space bar, which gives `on.tick`. A double
// tap gives `on.tap`, and then `on.take_back` with the mark that the tree had.
pub view MarkingMap(
  stand: List<Tree>,
  plan: Plan,
  units: Units,
  is_locked: Bool,
  on.tick: Tick,
  on.tap: Tick,
  on.take_back: Tick,
) {
  var tool = Tool.cut
  var zoom = Zoom.new()
  var last_press: Press? = none
  var last_tap: Tap? = none
  live all_species = species_in(stand)
  live has_stars = not plan.starred.is_empty()
  live has_links = @has_stars and stand.all(has_position)

  fn flipped(number: TreeNumber) -> Tick {
    Tick { number, mark: mark_on(plan, number).after_pressing(@tool.mark) }
  }

  fn press_space(number: TreeNumber) {
    if is_locked { return }
    @last_tap = none
    on.tick(flipped(number))
  }

  fn press(number: TreeNumber?, event: PointerEvent) {
    @last_press = Press { number, zoom: @zoom, time: event.time_stamp }
  }

  // This has to hear every click, so the page is told not to drop any as a double press.
  fn tap(clicked: TreeNumber?, event: PointerEvent) {
    if is_locked { return }

    // A click may come with no press of its own, as from a screen reader.
    start = if @last_press is some(it) and map_taps.is_quick(it.time, event.time_stamp) {
      copy it
    } else {
      Press { number: clicked, zoom: @zoom, time: event.time_stamp }
    }

    // The map zooms before the click comes, which may put another tree under it.
    has_zoomed = @zoom != start.zoom
    number = if has_zoomed { start.number } else { clicked }
    this_tap = Tap {
      tree: number.map(it => Tick { number: it, mark: mark_on(plan, it) }),
      time: event.time_stamp,
    }

    if @last_tap is some(first)
        and map_taps.is_double(first, this_tap, has_zoomed, event.click_count) {
      if first.tree is some(tree) { on.take_back(tree) }
      @last_tap = none
      return
    }

    @last_tap = this_tap
    tapped = number else return
    if has_zoomed { @zoom = start.zoom }
    on.tap(flipped(tapped))
  }

  if not is_locked {
    <div class="segmented map-tools" role="group" aria-label="What a tap does">
      for choice in Tool.all {
        <button
          aria-pressed={choice == @tool}
          on.click={
            @tool = choice
            @last_tap = none
          }
        >
          <Icon name={if choice is :star { icons.star } else { icons.axe }}/>
          "{choice.verb} trees"
        </button>
      }
    </div>
  }
  <PlotMap
    stand={stand}
    zoom={edit @zoom}
    data-allow-double-press=""
    on.pointerdown={if event.target_is_self { press(none, event) }}
    on.click={if event.target_is_self { tap(none, event) }}
  >
    view underlay(spots) {
      if @has_links {
        for spot in spots key spot.tree.number {
          if plan.starred.has(spot.tree.number) { <Links crop={spot} spots={spots} units={units}/> }
        }
      }
    }
    view marker(spot) {
      (number, mark) = (spot.tree.number, mark_on(plan, spot.tree.number))
      <Marker
        spot={spot}
        is_starred={mark is :crop}
        class="species-{color_of(spot.tree.species, @all_species)}"
        class.cut={mark is :cut}
        class.crop={mark is :crop}
        class.markable={not is_locked}
        role="checkbox"
        tabindex="0"
        aria-label="{@tool.verb} tree {number}"
        aria-checked={mark == @tool.mark}
        aria-disabled={is_locked}
        data-allow-double-press=""
        on.pointerdown={press(number, event)}
        on.click={tap(number, event)}
        on.keydown.space.prevent={press_space(number)}
      />
    }
    for species in @all_species {
      <span class="key species-{color_of(species, @all_species)}">{species}</span>
    }
    <span class="key cut">"Cut"</span>
    if @has_stars { <span class="key crop">"Crop tree"</span> }
    if @has_links { <span class="key joined">"Its competitor"</span> }
  </PlotMap>
}

// A line from a crop tree to each of its competitors.
view Links(crop: Spot, spots: List<Spot>, units: Units) {
  live lines = spots
    .filter(other => competes(other.tree, crop.tree, units))
    .map(other => map_layout.line_between(crop, other))

  <path
    class="links"
    data-tree="{crop.tree.number}"
    stroke-width="{min(1.5, crop.radius / 4.0)}"
    d={@lines.join("")}
  />
}
