// How numbers are written on the screens.
import locale
import math
import ../../share/plot { Details, Hundredths }
import ../../share/thinning { squared_diameters }
import ../../share/tree { Tenths, Tree }

// Cents are only shown where there are some.
pub fn money(amount: Hundredths, plot: Details) -> Text {
  locale.money(amount, plot.currency.code, decimals: if amount.units % 100 == 0 { 0 } else { 2 })
}

pub fn diameter(size: Tenths, plot: Details) -> Text {
  "{locale.number(size)} {plot.units.diameter}"
}

// The trunks' cross sections, for each hectare or acre.
pub fn basal_area(trees: [Tree], plot: Details) -> Text {
  // Diameters are counted in tenths, of which a meter has 1,000 and a foot 120.
  tenths = if plot.units is :metric { 1_000.0 } else { 120.0 }
  total = math.pi / 4.0 * F64(squared_diameters(trees)) / (tenths * tenths)
  density = total / (F64(plot.area.units) / 100.0)
  "{locale.number(density, decimals: 1)} {plot.units.distance}²/{plot.units.area}"
}

pub fn measurements(tree: Tree, plot: Details) -> Text {
  "{diameter(tree.diameter, plot)} · {money(tree.timber_value, plot)} · wildlife {tree.wildlife}"
}
