// The plot from above. Each screen draws its own marker for a tree, and its own legend.
import extra/zoomable { Zoomable }
import ../../share/tree { Tree, TreeNumber, species_in }
import ./map_layout { Spot }
import ./marks { Tick }
import ./scenery { color_of }

// The zoom buttons sit in a strip below the trees.
const strip = 46.0

pub view PlotMap(stand: List<Tree>, marker: view(Spot), children: view()) {
  live layout = map_layout.lay_out(stand)
  live missing = stand.size - @layout.spots.size

  <figure class="plot-map">
    <Zoomable label="Map of the plot">
      <svg viewBox="0 0 {@layout.width} {@layout.height + strip}">
        <text x="26" y="{@layout.height + strip / 2.0}" font-size="12">"↑ N"</text>
        for spot in @layout.spots key spot.tree.number {
          <g transform="translate({spot.x} {spot.y})">marker(spot)</g>
        }
      </svg>
    </Zoomable>
    <figcaption>
      children()
      <span class="key protected">"Protected"</span>
      if @missing > 0 {
        <small>"Not shown: {@missing.with_noun("tree", "trees")} with no position."</small>
      }
    </figcaption>
  </figure>
}

// A tree's circle and number. It takes its color from `--swatch`.
pub view Marker(spot: Spot, ...g) {
  <g ...>
    if spot.tree.is_protected { <circle class="ring" r="{spot.radius}"/> }
    <circle
      class="disc"
      r="{if spot.tree.is_protected { spot.radius * 0.85 } else { spot.radius }}"
    />
    <text font-size="{min(12.0, spot.radius * if spot.tree.number < 100 { 1.1 } else { 0.8 })}">
      "{spot.tree.number}"
    </text>
  </g>
}

// A tree is ticked by tapping it.
pub view TickMap(stand: List<Tree>, cut: Set<Int>, is_locked: Bool, on.tick: Tick) {
  live all_species = species_in(stand)

  fn flip(number: TreeNumber) {
    if not is_locked {
      on.tick(Tick { number, mark: if cut.has(number) { :kept } else { :cut } })
    }
  }

  <PlotMap stand={stand}>
    view marker(spot) {
      (number, is_cut) = (spot.tree.number, cut.has(spot.tree.number))
      <Marker
        spot={spot}
        class="species-{color_of(spot.tree.species, @all_species)}"
        class.cut={is_cut}
        class.tickable={not is_locked}
        role="checkbox"
        tabindex="0"
        aria-label="Cut tree {number}"
        aria-checked={is_cut}
        aria-disabled={is_locked}
        on.click={flip(number)}
        on.keydown.space.prevent={flip(number)}
      />
    }
    for species in @all_species {
      <span class="key species-{color_of(species, @all_species)}">{species}</span>
    }
    <span class="key cut">"Cut"</span>
  </PlotMap>
}
