// One numbered tree, as it was measured. A form shows the message after each `where`.
import fields
import json { Json }
import ./plot { Hundredths }

// A page draws every tree in its plot. This is twice as many as a one-hectare plot usually has.
pub const max_trees = 1_000

pub type Tenths = Decimal(1)

pub type TreeNumber = Int where 1 <= it <= 9_999, "Enter a tree number from 1 to 9999."

pub type Species = Text
  where not it.is_blank() and it.char_count() <= 40, "Enter a species of up to 40 characters."

// At breast height, in centimeters or inches.
pub type Diameter = Tenths where 1 <= it <= 999, "Enter a diameter from 1 to 999."

pub type TimberValue = Hundredths where 0 <= it <= 1_000_000, "Enter a value from 0 to 1,000,000."

// Points for hollows, dead wood, fruit and the like, on whatever scale the forester teaches.
pub type WildlifeWorth = Int where 0 <= it <= 100, "Enter from 0 to 100 wildlife points."

// From a corner of the plot or its center, in meters or feet.
pub type Distance = Hundredths where -5_000 <= it <= 5_000, "Enter a distance from -5000 to 5000."

pub data Tree {
  number: TreeNumber,
  species: Species,
  diameter: Diameter,
  timber_value: TimberValue,
  wildlife: WildlifeWorth,
  is_protected: Bool,
  east: Distance? = none,
  north: Distance? = none,
}

// A forester sets all of a tree, and the whole class sees all of it, so don't add a secret here.
pub Tree is Json
pub Tree is fields.Fields

pub fn has_position(tree: Tree) -> Bool { tree.east is not none and tree.north is not none }

// A tree with no position could be anyone's competitor, so there are only competitors and releases
// if this holds of the whole plot.
pub fn all_have_positions(trees: [Tree]) -> Bool { trees.all(has_position) }

pub fn count_without_position(trees: [Tree]) -> Int { trees.count(tree => not has_position(tree)) }

// Each species once, the commonest first.
pub fn species_in(trees: [Tree]) -> List<Species> {
  var counts = Map<Species, Int>()
  for tree in trees { counts.get_or_insert(tree.species, 0) += 1 }
  counts.keys().sorted_by(species => -(counts.get(species) else 0))
}
