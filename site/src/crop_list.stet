// A plan's crop trees, each with its competitors and how far it's released, and whether it counts.
import locale
import extra/data_table
import ../../share/crop { CropTree, Shortfall }
import ../../share/plot { Details }
import ../../share/target { CropTrees, Target }
import ../../share/thinning { Thinning }
import ../../share/tree { Tenths, Tree, count_without_position }
import ./figures
import ./tree_table { ProtectedBadge, tree_columns }

pub view CropList(thinning: Thinning, targets: List<Target>, plot: Details) {
  live starred = thinning.kept.filter(tree => thinning.starred.has(tree.number))
  live has_all_positions = thinning.has_all_positions()
  live wanted = targets
    .filter_map(target => if target is :release_crop(it) { some(copy it) } else { none })
    .first()
  live columns = tree_columns()
  live table = data_table.table(@starred, tree => "{tree.number}", @columns)

  if @starred.is_empty() { return }
  <div class="stack crop-trees">
    <h2>{@starred.size.with_noun("crop tree", "crop trees")}</h2>
    if not @has_all_positions {
      unplaced = count_without_position(thinning.cut + thinning.kept)
      <p class="muted">
        "Competitors and releases need every tree's position, and {unplaced.with_noun("tree has", "trees have")} none."
      </p>
    }
    <ul>
      for row in @table.page key row.id {
        <CropRow
          crop={CropTree(row.record, thinning)}
          starred={thinning.starred}
          wanted={@wanted}
          has_all_positions={@has_all_positions}
          plot={plot}
        />
      }
    </ul>
    if @table.page_count > 1 { <data_table.Footer table={@table}/> }
  </div>
}

view CropRow(
  crop: CropTree,
  starred: Set<Int>,
  wanted: CropTrees?,
  has_all_positions: Bool,
  plot: Details,
) {
  live tree = crop.tree

  <li>
    <span class="tree-number tag">"{@tree.number}"</span>
    <div class="facts">
      if has_all_positions { <strong class="release">{release_words(crop)}</strong> }
      <div>
        <strong>"{@tree.species} "</strong>
        if @tree.is_protected { <ProtectedBadge/> }
        <span class="muted">
          " {figures.diameter(@tree.diameter, plot)} · {figures.money(@tree.timber_value, plot)}"
        </span>
      </div>
      if has_all_positions and not crop.is_free() {
        <div class="competitors">
          "Competitors: {numbers(crop.competitors())}. Cut: {numbers(crop.cut)}."
        </div>
      }
      if wanted is some(asked) {
        reasons = crop.shortfalls(asked, starred, has_all_positions)
          .map(shortfall => reason(shortfall, crop, asked, starred, plot))
        if reasons.is_empty() {
          <div class="counting success">"Counts toward the target."</div>
        } else {
          <div class="counting warning">"Doesn't count: it {locale.list(reasons)}."</div>
        }
      }
    </div>
  </li>
}

fn reason(
  shortfall: Shortfall,
  crop: CropTree,
  wanted: CropTrees,
  starred: Set<Int>,
  plot: Details,
) -> Text {
  match shortfall {
    :species => "isn't {wanted.species else "that species"}"
    :value => "is worth under {figures.money(wanted.least_value, plot)}"
    :missing_positions => "has no release until every tree has a position"
    :no_competitors => "has no competitors"
    :release => "is released by less than {wanted.release}%"
    :starred_competitor => {
      rivals = crop.kept.filter(other => starred.has(other.number))
      "has {if rivals.size == 1 { "a starred competitor" } else { "starred competitors" }} ({numbers(rivals)})"
    }
  }
}

fn numbers(trees: [Tree]) -> Text {
  if trees.is_empty() { "none" } else { trees.map(tree => Text("{tree.number}")).join(", ") }
}

fn release_words(crop: CropTree) -> Text {
  tenths = crop.release() else return "Already free"
  "{locale.number(Tenths.units(tenths), decimals: 1)}% released"
}
