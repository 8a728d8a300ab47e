// Reads a plot's trees from a CSV file, or from cells that were copied out of a spreadsheet.
// tally_headings.stet works out which column is which.
import csv
import ./plot { Details, Hundredths }
import ./tally_headings { Column, Unreadable, find_columns }
import ./tree { Diameter, Distance, Species, Tenths, TimberValue, Tree, TreeNumber, WildlifeWorth }

type Row { line: Int, cells: Map<Column, Text> }

// Returns every tree or none, so that a mistake can't leave a plot short of trees unnoticed.
pub fn read_trees(text: Str, plot: Details) -> List<Tree> fails Unreadable {
  rows = read_rows(text, plot) catch csv.ParseError(e) {
    fail Unreadable { reason: "Line {e.line} can't be read: {e.kind.message()}." }
  }

  if rows.is_empty() {
    fail Unreadable { reason: "There are no trees under the headings." }
  }

  var trees = List<Tree>(), numbers = Set<Int>()
  for row in rows {
    tree = row.tree()
    if not numbers.add(tree.number) {
      fail Unreadable { reason: "Line {row.line} has tree {tree.number} for a second time." }
    }

    trees.push(tree)
  }

  trees
}

fn read_rows(text: Str, plot: Details) -> List<Row> {
  separator = csv.guess_separator(text)
  repaired = csv.repair(text, separator, csv.Leniency { quotes: :allow_bare })
  var reader = csv.reader(repaired, separator), rows = List<Row>()
  _ = reader.next()
  check_is_one_row(reader.row, reader.line, separator)
  (positions, heading_count) = (find_columns(reader.row, plot), reader.row.size)
  while reader.next() {
    if reader.row.all(cell => cell.is_blank()) { continue }

    // A stray or missing separator would shift the later cells into the wrong columns.
    if reader.row.size != heading_count {
      fail Unreadable { reason: "Line {reader.line} doesn't have one cell for each heading." }
    }

    check_is_one_row(reader.row, reader.line, separator)
    var cells = Map<Column, Text>()
    for column, position in positions { cells[column] = reader.row[position].trim() }
    rows.push(Row { line: reader.line, cells })
  }

  rows
}

// A quoted cell may have several lines. But two stray quotation marks, such as ditto marks, quote
// all that's between them, which then has a whole row's separators.
fn check_is_one_row(cells: [Text], line: Int, separator: u8) {
  for cell in cells {
    has_lines = cell.has('\n') or cell.has('\r')
    if has_lines and cell.bytes.count(byte => byte == separator) >= cells.size - 1 {
      fail Unreadable {
        reason: "Line {line} has a quotation mark that runs on into the next tree. Remove it.",
      }
    }
  }
}

fn Row.tree(self) -> Tree {
  Tree {
    number: @cell(:number, text => TreeNumber.of(try text.to_int())),
    species: @cell(:species, text => Species.of(text)),
    diameter: @cell(:diameter, text => Diameter.of(try Tenths.read(try with_point(text)))),
    timber_value: @cell(:value, text => TimberValue.of(try Hundredths.read(try with_point(text)))),
    wildlife: @cell(:wildlife, text => WildlifeWorth.of(try text.to_int())),
    is_protected: @cell(:protected, text => yes_or_no(text.lower_ascii())),
    east: @distance(:east),
    north: @distance(:north),
  }
}

fn Row.distance(self, column: Column) -> Distance? {
  if (@cells.get(column) else "").is_empty() { return none }
  some(@cell(column, text => Distance.of(try Hundredths.read(try with_point(text)))))
}

fn Row.cell<T: Owned>(self, column: Column, parse: fn(Str) -> T?) -> T {
  text = @cells.get(column) else ""
  parse(text) else fail Unreadable {
    reason: "Line {@line} has “{text}” for {column.name}, which should be {expected_in(column)}.",
  }
}

table expected_in(column: Column) -> Str {
  :number         => "a whole number from 1 to 9999"
  :species        => "a name of up to 40 characters"
  :diameter       => "from 1 to 999, with at most one decimal"
  :value          => "from 0 to 1000000, with at most two decimals"
  :wildlife       => "a whole number from 0 to 100"
  :protected      => "yes, no or blank"
  :east or :north => "from -5000 to 5000, with at most two decimals"
}

// Accepts a decimal comma. "1,200" and "1.200" are refused, since each could be either number.
fn with_point(number: Str) -> Text? {
  respelled = number.replace(",", ".")
  if respelled.cut('.').1?.size == 3 { none } else { respelled }
}

table yes_or_no(word: Str) -> Bool? {
  "yes" or "y" or "x" or "true" or "1" => true
  "no" or "n" or "" or "false" or "0"  => false
  else                                 => none
}
