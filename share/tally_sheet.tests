import ./oak_bank { measured }

pub const headings = "number,species,diameter,value,wildlife,protected"

// Oak Bank is in centimeters and dollars.
pub fn trees_in(text: Str) -> List<Tree> { read_trees(text, oak_bank.details()) }

pub fn refusal(text: Str, plot: Details = oak_bank.details()) -> Text {
  _ = read_trees(text, plot) catch e { return e.reason }
  "none"
}

test "a European sheet has semicolons and decimal commas" {
  sheet = "\u{feff}Nr;Species;Diameter;Value;Wildlife;Protected\n1;Chêne;41,5;90,25;3;X"
  expect trees_in(sheet) == [Tree { ..measured(1, "Chêne", 41.5, 90.25, 3), is_protected: true }]
}

test "a number that could be read two ways is refused" {
  value = each("1,200", "1.200")
  expect refusal("{headings}\n1,Oak,40,\"{value}\",3,")
    .starts_with("Line 2 has “{value}” for value")
}

test "ditto marks don't make a tree disappear" {
  pasted = "No\tSpecies\tDBH\tValue\tWildlife\n1\tOak\t40\t90\t3\n2\t\"\t35\t60\t1\n3\t\"\t20\t5\t0"
  expect refusal(pasted)
    == "Line 3 has a quotation mark that runs on into the next tree. Remove it."
}

test "a remark may have several lines" {
  sheet = "{headings},remarks\n1,Oak,40,90,3,,\"Forked, low down.\nLeans, a little.\""
  expect trees_in(sheet) == [measured(1, "Oak", 40, 90, 3)]
}

test "each mistake is explained, with its line" {
  expect refusal("") == "The first row needs a heading called “number”."
  expect refusal(headings) == "There are no trees under the headings."
  expect refusal("{headings},dbh") == "Two columns could be “diameter”. Remove one of them."
  expect refusal("{headings}\n1,Oak,40,90,3,\n\n1,Ash,30,20,1,")
    == "Line 4 has tree 1 for a second time."
  expect refusal("{headings}\n1,Oak,40,5,90,1,") == "Line 2 doesn't have one cell for each heading."
  expect refusal("{headings}\n1,Oak,40,90,3,maybe")
    == "Line 2 has “maybe” for protected, which should be yes, no or blank."
  expect refusal("{headings}\n1,\"Oak,40,90,3,").starts_with("Line 2 can't be read")
}

test "any measurements read back" (
  number: TreeNumber,
  diameter: Diameter,
  value: TimberValue,
  wildlife: WildlifeWorth,
) {
  sheet = "{headings}\n{number},Oak,{diameter},{value},{wildlife},no"
  expect trees_in(sheet) == [measured(number, "Oak", diameter, value, wildlife)]
}

table Remark | text: Str {
  blank      | ""
  plain      | "forked"
  ditto      | "\""
  inches     | "6\" hollow"
  quoted     | "\"The Major\""
  opening    | "\"Old"
  closing    | "Knobbley\""
}

test "whatever is written beside the trees, a sheet gives all of them or none" (
  remarks: List<Remark>,
) {
  (separator, is_first) = (each(",", ";", "\t"), each(true, false))
  var lines: List<Text> = [remarked(headings, "remarks", is_first)], stand = List<Tree>()
  for i, remark in remarks {
    number = TreeNumber.of(i + 1) else return
    lines.push(remarked("{number},Oak,40,{number},3,no", remark.text, is_first))
    stand.push(measured(number, "Oak", 40, Hundredths.units(100 * number), 3))
  }

  found = trees_in(lines.join("\n").replace(",", separator)) catch _ {
    expect remarks.is_empty() or remarks.any(remark => remark.text.starts_with("\""))
    return
  }

  expect found == stand
}

fn remarked(cells: Str, remark: Str, is_first: Bool) -> Text {
  if is_first { "{remark},{cells}" } else { "{cells},{remark}" }
}

test "no text causes a panic" (text: Text) { _ = refusal(each(copy text, "{headings}\n{text}")) }
