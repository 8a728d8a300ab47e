// These read whole sheets, to see which column each heading was taken for.
import ./oak_bank { measured }
import ./plot { Units }
import ./tally_sheet { headings, read_trees, refusal, trees_in }
import ./tree { Tree }

test "columns are found by their headings, in any order, and others are ignored" {
  pasted = "Tree species\tHeight\tTree no.\tDBH (cm)\tHabitat\tTimber $\tX\tY\r\nOak\t20\t12\t41.5\t3\t90\t-2.25\t7\r\n\t\t\r\n"
  expect trees_in(pasted) == [Tree { ..measured(12, "Oak", 41.5, 90, 3), east: -2.25, north: 7 }]
}

// Headings from foresters' sheets, each with the position in `headings` of the one that it's like.
const synonyms: [(Str, Int)] = [
  ("Tree", 0), ("Tree #", 0), ("Tag number", 0), ("tree_id", 0), ("Tree species", 1),
  ("tree_species", 1), ("Species name", 1), ("DBH (cm)", 2), ("Diameter at breast height, cm", 2),
  ("Timber value ($)", 3), ("Value, USD", 3), ("Wildlife value", 4), ("Habitat points (0-20)", 4),
  ("Protected? (y/n)", 5),
]

const lookalikes: [(Str, Int)] = [
  ("Number of cavities", 0), ("No. of stems", 0), ("tree_height", 0), ("Species group", 1),
  ("Diameter (mm)", 2), ("Diameter of crown", 2), ("Timber volume", 3), ("Timber (m³)", 3),
  ("Value per m3", 3), ("Value to wildlife", 3), ("Habitat type", 4),
]

const oak_row = "1,Oak,40,90,3,yes"
const oak = Tree { ..measured(1, "Oak", 40, 90, 3), is_protected: true }
const placed_oak = Tree { ..oak, east: 15, north: -2 }

fn with_heading(heading: Str, position: Int) -> Text {
  var cells = headings.split(',').list().map(cell => Text(cell))
  cells[position] = "\"{heading}\""
  "{cells.join(",")}\n{oak_row}"
}

test "a column is read under its usual names" {
  (heading, position) = synonyms[each(0..synonyms.size)]
  expect trees_in(with_heading(heading, position)) == [oak]
}

test "a column that holds something else is left out, and never stands in for a missing one" {
  (heading, position) = lookalikes[each(0..lookalikes.size)]
  expect refusal(with_heading(heading, position)).starts_with("The first row needs a heading")
  expect trees_in("{heading},{headings}\n2,{oak_row}") == [oak]
}

// How foresters write each unit, after the name that Import gives it. No exercise uses the last.
const lengths: [(Str, [Str])] = [
  ("inches", ["in", "in.", "inch", "Inches", "\"", "\u{2033}"]),
  ("centimeters", ["cm", "CM", "centimetres"]),
  ("meters", ["m", "meters", "Metres"]),
  ("feet", ["ft", "feet", "'", "′"]),
  ("", ["mm", "dm", "km", "yd", "yards", "chains", "°", "degrees"]),
]

const currencies: [(Str, [Str])] = [
  ("dollars", ["$", "USD", "US$", "dollars"]),
  ("euros", ["€", "eur", "Euro"]),
  ("pounds", ["£", "GBP", "pounds"]),
  ("Swiss francs", ["CHF", "Fr.", "Swiss francs"]),
  ("", ["¥", "₹", "CAD", "C$", "kr", "zł", "руб", "cents", "%", "$000", "1000 €", "£/m³"]),
]

const ways_to_state: [Str] = ["@ (?)", "@ [?]", "@ ?", "@, ?", "@_?", "@ in ?", "Tree @ (in ?)"]

// A sheet of one tree, in which `heading` takes the place of the one called `replaced`.
fn sheet_with(heading: Str, replaced: Str) -> Text {
  quoted: Text = "\"{heading.replace("\"", "\"\"")}\""
  "{"{headings},east,north".replace(replaced, quoted)}\n{oak_row},15,-2"
}

test "a column is read if its unit is the exercise's, and any other has the sheet refused" {
  plot = Details { ..oak_bank.details(), units: each(Units.all), currency: each(Currency.all) }
  (diameter, distance) = if plot.units is :metric {
    ("centimeters", "meters")
  } else {
    ("inches", "feet")
  }

  money = ["dollars", "euros", "pounds", "Swiss francs"][Int(plot.currency)]
  (column, name, used, units) = each(
    ("diameter", "DBH", diameter, lengths),
    ("value", "Value", money, currencies),
    ("east", "X", distance, lengths),
    ("north", "North", distance, lengths),
  )

  for (unit, spellings) in units {
    for spelling in spellings {
      for way in ways_to_state {
        heading = way.replace("@", name).replace("?", spelling)
        sheet = sheet_with(heading, column)
        if unit == used {
          expect read_trees(sheet, plot) == [placed_oak]
        } else {
          expect refusal(sheet, plot).contains("“{heading}”")
          expect refusal(sheet, plot).contains("exercise uses {used}")
        }
      }
    }
  }
}

// Each column's heading in `sheet_with`, and the names that another may begin with.
const names: [(Str, [Str])] = [
  ("number", ["No", "Tag", "Tree ID"]),
  ("species", ["Species"]),
  ("diameter", ["Diameter", "DBH"]),
  ("value", ["Value", "Timber"]),
  ("wildlife", ["Wildlife", "Habitat"]),
  ("protected", ["Protected", "Tree protected"]),
  ("east", ["East", "X"]),
  ("north", ["North", "Tree Y"]),
]

const other_things: [Str] = [
  "crown radius", "crown radius (ft)", "from deer", "lean", "slope (%)", "by fence", "of nest",
  "(m²)", "west", "face moss", "кроны",
]

test "no column, required or not, is taken from a heading that names something else" (
  letters: List<u8>,
) {
  var made_up = "q"
  for letter in letters { made_up.push('a' + letter % 26) }
  (column, beginnings) = names[each(0..names.size)]
  for name in beginnings {
    for thing in other_things.map(it => Text(it)) + [copy made_up] {
      heading: Text = "{name} {thing}"
      expect trees_in("{heading},{headings},east,north\n0,{oak_row},15,-2") == [placed_oak]
      sheet = sheet_with(heading, column)
      match column {
        "east" => expect trees_in(sheet) == [Tree { ..placed_oak, east: none }]
        "north" => expect trees_in(sheet) == [Tree { ..placed_oak, north: none }]
        "protected" => expect refusal(sheet).starts_with("If “{heading}” says which")
        else => expect refusal(sheet).starts_with("The first row needs a heading called “{column}”")
      }
    }
  }
}

test "positions and protection are read under their usual names" {
  (heading, column) = each(
    ("X position", "east"),
    ("East (x), in meters", "east"),
    ("East of plot center (m)", "east"),
    ("y_coord", "north"),
    ("North offset from corner", "north"),
    ("Protected tree", "protected"),
    ("Protected (yes/no)", "protected"),
    ("Protected (\"x\" if yes)", "protected"),
    ("Protected (1/0)", "protected"),
  )

  expect trees_in(sheet_with(heading, column)) == [placed_oak]
}

test "a sheet may spell out what each heading means" {
  spelled_out = "No,Species,Diameter in cm,Value in USD,Wildlife,Protected? (y/n),X coordinate (m),Y coordinate (m)"
  expect trees_in("{spelled_out}\n1,Oak,40,90,3,y,0,0\n2,Beech,30,50,1,n,4.5,0") == [
    Tree { ..oak, east: 0, north: 0 },
    Tree { ..measured(2, "Beech", 30, 50, 1), east: 4.5, north: 0 },
  ]
}

test "a heading that speaks of protection is only left out if another says which trees have it" {
  heading = each("Is protected", "Protect", "PROTECTION", "Legally protected", "Unprotected")
  expect refusal(with_heading(heading, 5)).starts_with("If “{heading}” says which")
  expect trees_in("{heading},{headings}\nno,{oak_row}") == [oak]
}

test "a volume isn't imported as a value" {
  expect refusal("No,Species,DBH,Timber volume (m3),Price,Wildlife\n1,Oak,40,1.5,90,3")
    == "The first row needs a heading called “value”. Import doesn't know “Timber volume (m3)”, and this exercise uses dollars."
}

test "a unit is found wherever it stands, and only in a column that's read" {
  for heading in ["€ value", "Value€", "Value in USD (€)"] {
    expect refusal(with_heading(heading, 3)).starts_with("This exercise uses dollars")
  }

  expect refusal("{headings},DBH (in)\n{oak_row},16").starts_with("This exercise uses centimeters")
  expect refusal(with_heading("Wildlife ($)", 4))
    == "The first row needs a heading called “wildlife”. Import doesn't know “Wildlife ($)”."
  expect trees_in("{headings},Height (ft),Price (€)\n{oak_row},60,80") == [oak]
}

test "a column of protected trees isn't passed over" {
  expect refusal("No,Species,DBH,Value,Wildlife,Is protected\n1,Oak,40,90,3,yes")
    == "If “Is protected” says which trees are protected, call it “protected”. If not, remove it."
}
