// How numbers are written on the screens.
import locale
import ../../share/plot { Details, Hundredths }
import ../../share/tree { Tenths }

// Cents are only shown where there are some.
pub fn money(amount: Hundredths, plot: Details) -> Text {
  locale.money(amount, plot.currency.code, decimals: if amount.units % 100 == 0 { 0 } else { 2 })
}

pub fn diameter(size: Tenths, plot: Details) -> Text {
  "{locale.number(size)} {plot.units.diameter}"
}
