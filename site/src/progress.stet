// How far a plan has got toward a target, in words and as places on a gauge.
import locale
import ../../share/crop { count_released }
import ../../share/plot { Details }
import ../../share/target { Target }
import ../../share/thinning {
  Thinning, count_large, count_species, squared_diameters, timber_value, wildlife_worth,
}
import ../../share/tree { Tenths, species_in }
import ./figures

// The target is met while `reached` is from `least` to `most`. Those are percentages of the gauge.
pub data Progress { words: Text, reached: F64, least: F64, most: F64 = 100.0 }

pub fn toward(target: Target, thinning: Thinning, plot: Details) -> Progress {
  Thinning { cut, kept, .. } = thinning
  stand = cut + kept
  match target {
    :cut_basal_area(span) =>
      share(squared_diameters(cut), squared_diameters(stand), span.least, most: span.most)
    :keep_value(least) => share(timber_value(kept).units, timber_value(stand).units, least)
    :keep_wildlife(least) => share(wildlife_worth(kept), wildlife_worth(stand), least)
    :earn(income) => Progress {
      ..amount(timber_value(cut).units, timber_value(stand).units, income.units),
      words: figures.money(timber_value(cut), plot),
    }
    :keep_large(large) =>
      amount(count_large(kept, large.diameter), count_large(stand, large.diameter), large.count)
    :keep_species(it) =>
      amount(count_species(kept, it.species), count_species(stand, it.species), it.count)
    :keep_every_species =>
      amount(species_in(kept).size, species_in(stand).size, species_in(stand).size)
    :release_crop(wanted) => {
      counted = count_released(thinning, wanted)
      Progress {
        ..amount(counted, thinning.starred.size, wanted.count),
        words: counted.with_noun("counts", "count"),
      }
    }
  }
}

fn amount(reached: Int, whole: Int, least: Int) -> Progress {
  scale = 100.0 / F64(max(1, max(whole, least)))
  Progress {
    words: "{reached} of {whole}",
    reached: F64(reached) * scale,
    least: F64(least) * scale,
  }
}

// This rounds away from a limit that's missed, so that 19.96% isn't shown as the 20% that it
// needed.
fn share(part: Int, whole: Int, least: Int, most: Int = 100) -> Progress {
  tenths = if whole == 0 {
    1_000
  } else if 100 * part > most * whole {
    (1_000 * part).ceil_div(whole)
  } else {
    1_000 * part / whole
  }

  words: Text = "{locale.number(Tenths.units(tenths))}%"
  Progress { words, reached: F64(tenths) / 10.0, least: F64(least), most: F64(most) }
}
