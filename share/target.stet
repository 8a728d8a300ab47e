// What a forester asks of a thinning. Each limit includes the number that it names.
import ./plot { Hundredths }
import ./tree { Diameter, Species, TimberValue, max_trees }

pub const max_targets = 20

pub type Percent = Int where 0 <= it <= 100, "Enter a whole percentage, from 0 to 100."
pub type Release = Int where 1 <= it <= 100, "Enter a whole percentage, from 1 to 100."
pub type TreeCount = Int where 1 <= it <= max_trees, "Enter from 1 to 1,000 trees."

pub type Income = Hundredths
  where 0 < it <= 1_000_000_000, "Enter an amount above 0, up to a billion."

pub data Span { least: Percent, most: Percent }
  where least <= most, "The first percentage can't be above the second."

pub data LargeTrees { count: TreeCount, diameter: Diameter }
pub data SpeciesTrees { count: TreeCount, species: Species }

// With no species, any will do.
pub data CropTrees {
  count: TreeCount,
  species: Species?,
  least_value: TimberValue,
  release: Release,
}

pub type Target =
  | cut_basal_area(Span)
  | earn(Income)
  | keep_value(Percent)
  | keep_wildlife(Percent)
  | keep_large(LargeTrees)
  | keep_species(SpeciesTrees)
  | keep_every_species
  | release_crop(CropTrees)

// A plot has one target on each subject.
pub fn Target.subject(self) -> Text {
  match self {
    :cut_basal_area(_) => "basal area"
    :earn(_) => "income"
    :keep_value(_) => "value"
    :keep_wildlife(_) => "wildlife"
    :keep_large(large) => "diameter {large.diameter}"
    :keep_species(wanted) => "species {wanted.species}"
    :keep_every_species => "every species"
    :release_crop(_) => "crop trees"
  }
}
