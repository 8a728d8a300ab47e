// A made-up plot, for a forester who wants to try the app before measuring a real one.
import ../share/plot { Details }
import ../share/tally_sheet
import ../share/target { CropTrees, LargeTrees, Span, SpeciesTrees, Target }
import ../share/tree { Tree }

pub const details: Details = Details {
  title: "Badger Copse (sample)",
  brief: "Spruce and beech are crowding the oaks. The owner wants this thinning to pay for itself and give the best oaks room, without making the wood poorer for wildlife.",
  area: 0.24,
  units: :metric,
  currency: :usd,
}

pub const targets: List<Target> = [
  :cut_basal_area(Span { least: 20, most: 30 }),
  :earn(1_000),
  :keep_wildlife(85),
  :keep_species(SpeciesTrees { count: 12, species: "Oak" }),
  :keep_large(LargeTrees { count: 8, diameter: 45 }),
  :keep_every_species,
  :release_crop(CropTrees { count: 4, species: "Oak", least_value: 150, release: 50 }),
]

const sheet: Str = embed "sample_plot.csv"

pub fn trees() -> List<Tree> {
  tally_sheet.read_trees(sheet, details) catch _ { panic("the sample's sheet is well formed") }
}
