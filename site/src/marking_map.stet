// A plan on the plot's map, where its author cuts and stars trees.
import icons { Icon }
import extra/zoomable { Zoom }
import ../../share/crop { competes }
import ../../share/mark { Mark }
import ../../share/plot { Units }
import ../../share/tree { Tree, TreeNumber, all_have_positions, species_in }
import ../../src/exercises { Exercise }
import ../../src/plans { Plan }
import ./map_layout { Spot }
import ./map_taps
import ./marks { mark_on }
import ./plot_map { Marker, PlotMap }
import ./scenery { color_of }
import ./sending

// What a tap on the map does.
table Tool | verb: Str | mark: Mark {
  cut      | "Cut"     | :cut
  star     | "Star"    | :crop
}

// A tree is ticked or starred by tapping it, or with the space bar. Unless it's locked, `plan` is
// the reader's own.
pub view MarkingMap(exercise: Exercise, stand: List<Tree>, plan: Plan, is_locked: Bool) {
  var tool = Tool.cut
  var zoom = Zoom.new()
  live taps = map_taps.listener(exercise.id, plan, @tool.mark, on.restore_zoom: @zoom = value)
  live all_species = species_in(stand)
  live has_stars = not plan.starred.is_empty()
  live has_links = @has_stars and all_have_positions(stand)

  fn click(number: TreeNumber?, event: PointerEvent) {
    if not is_locked { @taps.click(number, event, @zoom) }
  }

  fn press_space(number: TreeNumber) {
    if is_locked { return }
    @taps.start_afresh()
    sending.set_mark(exercise.id, number, mark_on(plan, number).after_pressing(@tool.mark))
  }

  if not is_locked {
    <div class="segmented map-tools" role="group" aria-label="What a tap does">
      for choice in Tool.all {
        <button
          aria-pressed={choice == @tool}
          on.click={
            @tool = choice
            @taps.start_afresh()
          }
        >
          <Icon name={if choice is :star { icons.star } else { icons.axe }}/>
          "{choice.verb} trees"
        </button>
      }
    </div>
  }
  <PlotMap
    stand={stand}
    zoom={edit @zoom}
    data-allow-double-press=""
    on.pointerdown={if event.target_is_self { @taps.press(none, event, @zoom) }}
    on.click={if event.target_is_self { click(none, event) }}
  >
    view underlay(spots) {
      if @has_links {
        for spot in spots key spot.tree.number {
          if plan.starred.has(spot.tree.number) {
            <Links crop={spot} spots={spots} units={exercise.details.units}/>
          }
        }
      }
    }
    view marker(spot) {
      (number, mark) = (spot.tree.number, mark_on(plan, spot.tree.number))
      <Marker
        spot={spot}
        is_starred={mark is :crop}
        class="species-{color_of(spot.tree.species, @all_species)}"
        class.cut={mark is :cut}
        class.crop={mark is :crop}
        class.markable={not is_locked}
        role="checkbox"
        tabindex="0"
        aria-label="{@tool.verb} tree {number}"
        aria-checked={mark == @tool.mark}
        aria-disabled={is_locked}
        data-allow-double-press=""
        on.pointerdown={@taps.press(number, event, @zoom)}
        on.click={click(number, event)}
        on.keydown.space.prevent={press_space(number)}
      />
    }
    for species in @all_species {
      <span class="key species-{color_of(species, @all_species)}">{species}</span>
    }
    <span class="key cut">"Cut"</span>
    if @has_stars { <span class="key crop">"Crop tree"</span> }
    if @has_links { <span class="key joined">"Its competitor"</span> }
  </PlotMap>
}

// A line from a crop tree to each of its competitors.
view Links(crop: Spot, spots: List<Spot>, units: Units) {
  live lines = spots
    .filter(other => competes(other.tree, crop.tree, units))
    .map(other => map_layout.line_between(crop, other))

  <path
    class="links"
    data-tree="{crop.tree.number}"
    stroke-width="{min(1.5, crop.radius / 4.0)}"
    d={@lines.join("")}
  />
}
