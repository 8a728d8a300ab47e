// Works out which column of a tally sheet is which, from its headings. README.md lists these words
// for foresters, so change the two together.
import unicode
import ./plot { Currency, Details }

pub data Unreadable { reason: Text }

pub type Column = number | species | diameter | value | wildlife | protected | east | north

const required: [Column] = [:number, :species, :diameter, :value, :wildlife]

// ## What each column accepts

// A heading has to begin with one of its column's `names`, as "DBH (cm)" does. Each other word has
// to be in `other_words` or be one of its `units`, or else the heading is about something else, as
// "Timber volume" and "Timber (m)" are.
data Wording {
  column: Column,
  names: Text,
  other_words: Text,
  units: List<Unit> = [],
  exercise_unit: Unit? = none,  // A heading that states another of `units` has the sheet refused.
}

fn Wording.new(column: Column, plot: Details) -> Wording {
  match column {
    :number => Wording {
      column,
      names: "number no nr tree tag id",
      other_words: "number no nr tag id",
    }
    :species => Wording { column, names: "species", other_words: "name code" }
    :diameter => Wording {
      column,
      names: "diameter dbh",
      other_words: "at breast height dbh",
      units: [:centimeters, :inches],
      exercise_unit: if plot.units is :metric { :centimeters } else { :inches },
    }

    // "In US$" and "in Swiss francs" are several words each, and only the last is the unit.
    :value => Wording {
      column,
      names: "value timber",
      other_words: "value worth in us swiss",
      units: Currency.all.map(unit_of),
      exercise_unit: unit_of(plot.currency),
    }
    :wildlife => Wording {
      column,
      names: "wildlife habitat",
      other_words: "value worth points score habitat wildlife %",
    }

    // A quotation mark counts as a word, since it may mean feet or inches. Here it only quotes what
    // to write, as in: Protected ("x" if yes).
    :protected => Wording {
      column,
      names: "protected",
      other_words: "tree trees status flag yes no y n true false t f x or if blank \" ' ” ’",
    }
    :east => Wording.of_position(column, "east x", "easting", plot)
    :north => Wording.of_position(column, "north y", "northing", plot)
  }
}

fn Wording.of_position(column: Column, names: Str, map_word: Str, plot: Details) -> Wording {
  Wording {
    column,
    names,
    other_words: "{names} {map_word} coordinate coordinates coord position pos location offset distance axis from of plot corner center centre origin",
    units: [:centimeters, :inches, :meters, :feet, :other_length],
    exercise_unit: if plot.units is :metric { :meters } else { :feet },
  }
}

table Unit     | label: Str     | words: Str {
  centimeters  | "centimeters"  | "cm centimeter centimeters centimetre centimetres"
  inches       | "inches"       | "in inch inches \" ” \u{2033}"
  meters       | "meters"       | "m meter meters metre metres"
  feet         | "feet"         | "ft foot feet ' ’ ′"
  other_length | "other units"  | "mm millimeters millimetres dm km yd yard yards chains ° degrees"
  dollars      | "dollars"      | "usd $ dollar dollars"
  euros        | "euros"        | "eur € euro euros"
  pounds       | "pounds"       | "gbp £ pound pounds"
  francs       | "Swiss francs" | "chf fr sfr franc francs"
}

table unit_of(currency: Currency) -> Unit {
  :usd => :dollars
  :eur => :euros
  :gbp => :pounds
  :chf => :francs
}

// ## Finding the columns

// Returns each column's position among the headings.
pub fn find_columns(headings: [Text], plot: Details) -> Map<Column, Int> fails Unreadable {
  wordings = Column.all.map(column => Wording(column, plot))
  var positions = Map<Column, Int>()
  for position, text in headings {
    heading = read_heading(text, wordings) else continue
    if not heading.is_known { continue }
    check_units(heading, text)
    check_is_first(heading.wording.column, positions)
    positions[heading.wording.column] = position
  }

  for wording in wordings {
    if not positions.has(wording.column) { check_is_optional(wording, headings, wordings) }
  }

  if not positions.has(:protected) { check_none_speaks_of_protection(headings) }
  positions
}

fn check_units(heading: Heading, text: Str) {
  used = heading.wording.exercise_unit else return
  if heading.units.any(it => it != used) {
    fail Unreadable {
      reason: "This exercise uses {used.label}, but “{text}” doesn't. Import converts nothing.",
    }
  }
}

fn check_is_first(column: Column, positions: Map<Column, Int>) {
  if positions.has(column) {
    fail Unreadable { reason: "Two columns could be “{column.name}”. Remove one of them." }
  }
}

fn check_is_optional(missing: Wording, headings: [Text], wordings: [Wording]) {
  if not required.has(missing.column) { return }
  need: Text = "The first row needs a heading called “{missing.column.name}”."

  // A heading such as "Value (CAD)" may be the one that was meant, in a unit that isn't listed.
  alike = headings.filter(text => read_heading(text, wordings)?.wording.column == missing.column)
  if alike.is_empty() { fail Unreadable { reason: need } }
  unknown: Text = "{need} Import doesn't know “{alike.join("” or “")}”"
  used = missing.exercise_unit else fail Unreadable { reason: "{unknown}." }
  fail Unreadable { reason: "{unknown}, and this exercise uses {used.label}." }
}

// Passing over such a column would leave every tree free to be cut.
fn check_none_speaks_of_protection(headings: [Text]) {
  text = headings.first_where(it => it.lower_ascii().contains("protect")) else return
  fail Unreadable {
    reason: "If “{text}” says which trees are protected, call it “protected”. If not, remove it.",
  }
}

// ## Reading one heading

// `units` are those that it states. It's known if its column accepts all of its words.
type Heading { wording: read Wording, units: List<Unit> = [], is_known: Bool = true }

// Returns none unless the heading begins with a column's name.
fn read_heading(text: Str, wordings: [Wording]) -> Heading? {
  var words = words_in(text)
  var name = try take_name(edit words)
  if name == "tree" { name = take_name(edit words) else "tree" }
  wording = try wordings.first_where(it => is_among(name, it.names))
  var heading = Heading { wording }
  for i, word in words {
    // In "Diameter in cm", that isn't inches.
    if word == "in" and wording.unit_called(words.get(i + 1) else "") is not none { continue }
    if wording.unit_called(word) is some(unit) {
      heading.units.push(unit)
    } else if not wording.may_add(word) {
      heading.is_known = false
    }
  }

  some(heading)
}

// Signs may come before the name, as in "$ value".
fn take_name(edit words: List<Text>) -> Text? {
  some(words.remove(try words.find_where(word => word.chars.all(unicode.is_letter))))
}

fn is_among(word: Str, words: Str) -> Bool { words.split(' ').any(it => it == word) }

fn Wording.unit_called(self, word: Str) -> Unit? {
  @units.first_where(unit => is_among(word, unit.words))
}

fn Wording.may_add(self, word: Str) -> Bool {
  // A year or a range changes nothing, but a value in thousands does.
  if word.to_int() is not none { return not (@column is :value and word is "000" | "1000") }
  is_among(word, @other_words)
}

// Each word, number and sign, in lower case. This leaves out punctuation that can't be a unit.
fn words_in(heading: Str) -> List<Text> {
  var spaced = "", was_digit = false
  for char in unicode.lower(heading).chars {
    if char.is_digit() != was_digit { spaced.push(' ') }
    was_digit = char.is_digit()
    if unicode.is_letter(char) or char.is_digit() {
      spaced.push_char(char)
    } else {
      spaced.add(if is_sign(char) { " {char} " } else { " " })
    }
  }

  spaced.words().list().map(word => Text(word))
}

fn is_sign(char: Char) -> Bool {
  unicode.category(char) is :currency_symbol or "%°²³'\"’”′\u{2033}".contains("{char}")
}
