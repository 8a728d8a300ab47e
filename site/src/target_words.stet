// A target, as a sentence.
import ../../share/plot { Details }
import ../../share/target { CropTrees, Target }
import ./figures

pub fn describe(target: Target, plot: Details) -> Text {
  match target {
    :cut_basal_area(span) => "Cut {span.least}% to {span.most}% of the basal area"
    :earn(income) => "Harvest at least {figures.money(income, plot)} of timber"
    :keep_value(percent) => "Leave at least {percent}% of the timber value"
    :keep_wildlife(percent) => "Keep at least {percent}% of the wildlife points"
    :keep_large(large) => {
      size = figures.diameter(large.diameter, plot)
      "Keep at least {large.count.with_noun("tree", "trees")} of {size} or more"
    }
    :keep_species(wanted) => "Keep at least {wanted.count} {wanted.species}"
    :keep_every_species => "Keep some of every species"
    :release_crop(wanted) => describe_crop(wanted, plot)
  }
}

fn describe_crop(wanted: CropTrees, plot: Details) -> Text {
  var words: Text = "Release at least {wanted.count}"
  if wanted.species is some(species) { words.add(" {species}") }
  words.add(if wanted.count == 1 { " crop tree" } else { " crop trees" })
  if wanted.least_value > 0 {
    words.add(" worth {figures.money(wanted.least_value, plot)} or more")
  }

  "{words}{if wanted.count == 1 { "" } else { ", each" }} by {wanted.release}%"
}
