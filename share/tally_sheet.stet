// Reads a plot's trees from a CSV file, or from cells that were copied out of a spreadsheet.
import csv
import unicode
import ./plot { Currency, Details, Hundredths, Units }
import ./tree { Diameter, Distance, Species, Tenths, TimberValue, Tree, TreeNumber, WildlifeWorth }

pub data Unreadable { reason: Text }

// A heading has to begin with one of its column's `headings`, as "DBH (cm)" does.
table Column | headings: Str              | expected: Str {
  number     | "number no nr tree tag id" | "a whole number from 1 to 9999"
  species    | "species"                  | "a name of up to 40 characters"
  diameter   | "diameter dbh"             | "from 1 to 999, with at most one decimal"
  value      | "value timber"             | "from 0 to 1000000, with at most two decimals"
  wildlife   | "wildlife habitat"         | "a whole number from 0 to 100"
  protected  | "protected"                | "yes, no or blank"
  east       | "east x"                   | "from -5000 to 5000, with at most two decimals"
  north      | "north y"                  | "from -5000 to 5000, with at most two decimals"
}

const required: [Column] = [:number, :species, :diameter, :value, :wildlife]

// What else a heading may say, besides a unit. "Timber volume" and "North crown" are other things.
table Column.extra_words(self) -> Text {
  :number    => "number no nr tag id"
  :species   => "name code"
  :diameter  => "at breast height dbh"
  :value     => "value worth in us swiss"
  :wildlife  => "value worth points score habitat wildlife %"
  :protected => "tree trees status flag yes no y n true false t f x or if blank \" ' ” ’"
  :east      => "east easting x {position_words}"
  :north     => "north northing y {position_words}"
}

const position_words: Str = "coordinate coordinates coord position pos location offset distance axis from of plot corner center centre origin"

table Unit     | label: Str     | words: Str {
  centimeters  | "centimeters"  | "cm centimeter centimeters centimetre centimetres"
  inches       | "inches"       | "in inch inches \" ” \u{2033}"
  meters       | "meters"       | "m meter meters metre metres"
  feet         | "feet"         | "ft foot feet ' ’ ′"
  other_length | "other units"  | "mm millimeters millimetres dm km yd yard yards chains ° degrees"
  dollars      | "dollars"      | "usd $ dollar dollars"
  euros        | "euros"        | "eur € euro euros"
  pounds       | "pounds"       | "gbp £ pound pounds"
  francs       | "Swiss francs" | "chf fr sfr franc francs"
}

// With any other unit, a heading is unknown, as "Timber (m)" is.
table Column.may_state(self, unit: Unit) -> Bool {
  :diameter       | :centimeters or :inches                  => true
  :value          | :dollars or :euros or :pounds or :francs => true
  :east or :north | :centimeters or :inches or :meters or :feet or :other_length => true
  _               | _                                        => false
}

table Column.unit_in(self, units: Units, currency: Currency) -> Unit? {
  :diameter       | :metric | _    => :centimeters
  :diameter       | :us     | _    => :inches
  :east or :north | :metric | _    => :meters
  :east or :north | :us     | _    => :feet
  :value          | _       | :usd => :dollars
  :value          | _       | :eur => :euros
  :value          | _       | :gbp => :pounds
  :value          | _       | :chf => :francs
  _               | _       | _    => none
}

// It's known if each word is its column's name, a unit, or something that the column may add.
type Heading { column: Column, units: List<Unit> = [], is_known: Bool = true }

type Row { line: Int, cells: Map<Column, Text> }

// Returns every tree or none, so that a mistake can't leave a plot short of trees unnoticed.
pub fn read_trees(text: Str, plot: Details) -> List<Tree> fails Unreadable {
  rows = read_rows(text, plot) catch csv.ParseError(e) {
    fail Unreadable { reason: "Line {e.line} can't be read: {e.kind.message()}." }
  }

  if rows.is_empty() {
    fail Unreadable { reason: "There are no trees under the headings." }
  }

  var trees = List<Tree>(), numbers = Set<Int>()
  for row in rows {
    tree = row.tree()
    if not numbers.add(tree.number) {
      fail Unreadable { reason: "Line {row.line} has tree {tree.number} for a second time." }
    }

    trees.push(tree)
  }

  trees
}

fn read_rows(text: Str, plot: Details) -> List<Row> {
  separator = csv.guess_separator(text)
  repaired = csv.repair(text, separator, csv.Leniency { quotes: :allow_bare })
  var reader = csv.reader(repaired, separator), rows = List<Row>()
  _ = reader.next()
  check_is_one_row(reader.row, reader.line, separator)
  (positions, heading_count) = (find_columns(reader.row, plot), reader.row.size)
  while reader.next() {
    if reader.row.all(cell => cell.is_blank()) { continue }

    // A stray or missing separator would shift the later cells into the wrong columns.
    if reader.row.size != heading_count {
      fail Unreadable { reason: "Line {reader.line} doesn't have one cell for each heading." }
    }

    check_is_one_row(reader.row, reader.line, separator)
    var cells = Map<Column, Text>()
    for column, position in positions { cells[column] = reader.row[position].trim() }
    rows.push(Row { line: reader.line, cells })
  }

  rows
}

// A quoted cell may have several lines. But two stray quotation marks, such as ditto marks, quote
// all that's between them, which then has a whole row's separators.
fn check_is_one_row(cells: [Text], line: Int, separator: u8) {
  for cell in cells {
    has_lines = cell.has('\n') or cell.has('\r')
    if has_lines and cell.bytes.count(byte => byte == separator) >= cells.size - 1 {
      fail Unreadable {
        reason: "Line {line} has a quotation mark that runs on into the next tree. Remove it.",
      }
    }
  }
}

fn find_columns(headings: [Text], plot: Details) -> Map<Column, Int> {
  var positions = Map<Column, Int>()
  for position, heading in headings {
    Heading { column, units, is_known } = read_heading(heading) else continue
    if not is_known { continue }
    if column.unit_in(plot.units, plot.currency) is some(used) and units.any(it => it != used) {
      fail Unreadable {
        reason: "This exercise uses {used.label}, but “{heading}” doesn't. Import converts nothing.",
      }
    }

    if positions.has(column) {
      fail Unreadable { reason: "Two columns could be “{column.name}”. Remove one of them." }
    }

    positions[column] = position
  }

  if required.first_where(column => not positions.has(column)) is some(missing) {
    fail Unreadable { reason: why_missing(missing, headings, plot) }
  }

  // Passing over this column would leave every tree free to be cut.
  if not positions.has(:protected)
      and headings.first_where(it => it.lower_ascii().contains("protect")) is some(heading) {
    fail Unreadable {
      reason: "If “{heading}” says which trees are protected, call it “protected”. If not, remove it.",
    }
  }

  positions
}

// A heading such as "Value (CAD)" may be the one that was meant, in a unit that isn't listed.
fn why_missing(column: Column, headings: [Text], plot: Details) -> Text {
  need: Text = "The first row needs a heading called “{column.name}”."
  alike = headings.filter(heading => read_heading(heading)?.column == column)
  if alike.is_empty() { return need }
  unknown: Text = "{need} Import doesn't know “{alike.join("” or “")}”"
  used = column.unit_in(plot.units, plot.currency) else return "{unknown}."
  "{unknown}, and this exercise uses {used.label}."
}

// Returns none unless the heading begins with a column's name.
fn read_heading(text: Str) -> Heading? {
  var words = words_in(text)
  var name = try take_name(edit words)
  if name == "tree" { name = take_name(edit words) else "tree" }
  column = try Column.all.first_where(it => is_among(name, it.headings))
  var heading = Heading { column }
  for i, word in words {
    // In "Diameter in cm", that isn't inches.
    if word == "in" and column.unit_called(words.get(i + 1) else "") is not none { continue }
    if column.unit_called(word) is some(unit) {
      heading.units.push(unit)
    } else if not column.may_add(word) {
      heading.is_known = false
    }
  }

  some(heading)
}

// Signs may come before the name, as in "$ value".
fn take_name(edit words: List<Text>) -> Text? {
  some(words.remove(try words.find_where(word => word.chars.all(unicode.is_letter))))
}

fn is_among(word: Str, words: Str) -> Bool { words.split(' ').any(it => it == word) }

fn Column.unit_called(self, word: Str) -> Unit? {
  Unit.all.first_where(unit => @may_state(unit) and is_among(word, unit.words))
}

fn Column.may_add(self, word: Str) -> Bool {
  // A year or a range changes nothing, but a value in thousands does.
  if word.to_int() is not none { return not (self is :value and word is "000" | "1000") }
  is_among(word, @extra_words())
}

// Each word, number and sign, in lower case. This leaves out punctuation that can't be a unit.
fn words_in(heading: Str) -> List<Text> {
  var spaced = "", was_digit = false
  for char in unicode.lower(heading).chars {
    if char.is_digit() != was_digit { spaced.push(' ') }
    was_digit = char.is_digit()
    if unicode.is_letter(char) or char.is_digit() {
      spaced.push_char(char)
    } else {
      spaced.add(if is_sign(char) { " {char} " } else { " " })
    }
  }

  spaced.words().list().map(word => Text(word))
}

fn is_sign(char: Char) -> Bool {
  unicode.category(char) is :currency_symbol or "%°²³'\"’”′\u{2033}".contains("{char}")
}

fn Row.tree(self) -> Tree {
  Tree {
    number: @cell(:number, text => TreeNumber.of(try text.to_int())),
    species: @cell(:species, text => Species.of(text)),
    diameter: @cell(:diameter, text => Diameter.of(try Tenths.read(try with_point(text)))),
    timber_value: @cell(:value, text => TimberValue.of(try Hundredths.read(try with_point(text)))),
    wildlife: @cell(:wildlife, text => WildlifeWorth.of(try text.to_int())),
    is_protected: @cell(:protected, text => yes_or_no(text.lower_ascii())),
    east: @distance(:east),
    north: @distance(:north),
  }
}

fn Row.distance(self, column: Column) -> Distance? {
  if (@cells.get(column) else "").is_empty() { return none }
  some(@cell(column, text => Distance.of(try Hundredths.read(try with_point(text)))))
}

fn Row.cell<T: Owned>(self, column: Column, parse: fn(Str) -> T?) -> T {
  text = @cells.get(column) else ""
  parse(text) else fail Unreadable {
    reason: "Line {@line} has “{text}” for {column.name}, which should be {column.expected}.",
  }
}

// Accepts a decimal comma. "1,200" and "1.200" are refused, since each could be either number.
fn with_point(number: Str) -> Text? {
  respelled = number.replace(",", ".")
  if respelled.cut('.').1?.size == 3 { none } else { respelled }
}

table yes_or_no(word: Str) -> Bool? {
  "yes" or "y" or "x" or "true" or "1" => true
  "no" or "n" or "" or "false" or "0"  => false
  else                                 => none
}
