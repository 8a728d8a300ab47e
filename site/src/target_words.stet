// A target, as a sentence.
import ../../share/plot { Details }
import ../../share/target { Target }
import ./figures

pub fn describe(target: Target, plot: Details) -> Text {
  match target {
    :cut_basal_area(span) => "Cut {span.least}% to {span.most}% of the basal area"
    :earn(income) => "Harvest at least {figures.money(income, plot)} of timber"
    :keep_value(percent) => "Leave at least {percent}% of the timber value"
    :keep_wildlife(percent) => "Keep at least {percent}% of the wildlife points"
    :keep_large(large) => {
      size = figures.diameter(large.diameter, plot)
      "Keep at least {large.count.with_noun("tree", "trees")} of {size} or more"
    }
    :keep_species(wanted) => "Keep at least {wanted.count} {wanted.species}"
    :keep_every_species => "Keep some of every species"
  }
}
