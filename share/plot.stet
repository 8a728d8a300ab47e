// A practice plot, as its forester describes it. A form shows the message after each `where`.

pub type Title = Text
  where not it.is_blank() and it.char_count() <= 80, "Enter a title of up to 80 characters."

pub type Brief = Text where it.char_count() <= 2_000, "Keep the brief to 2,000 characters."

pub type Hundredths = Decimal(2)
pub type Area = Hundredths where 0.01 <= it <= 100, "Enter an area from 0.01 to 100."

// A plot's numbers are saved as they were measured, and are never converted.
pub table Units | label: Str                 | diameter: Str | distance: Str | area: Str {
  metric        | "Centimeters and hectares" | "cm"          | "m"           | "ha"
  us            | "Inches and acres"         | "in"          | "ft"          | "ac"
}

pub table Currency | code: Str | label: Str {
  usd              | "USD"     | "Dollars"
  eur              | "EUR"     | "Euros"
  gbp              | "GBP"     | "Pounds"
  chf              | "CHF"     | "Swiss francs"
}

pub data Details { title: Title, brief: Brief, area: Area, units: Units, currency: Currency }
