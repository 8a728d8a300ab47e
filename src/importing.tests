// Import's dialog, and what it says of a sheet. The tests in share/ have many more sheets.
import test_tabs { BrowserTab, css }
import server/scenarios { TestClient }
import ../share/oak_bank
import ../share/plot { Currency, Details, Units }
import ./browsing { press }
import ./classroom { drafted, forester }
import ./exercises
import ./main { play }
import ./trees

with scenarios, test_tabs

// Returns the id of a new, empty draft, and a tab that has its Import open.
fn importing(fran: TestClient, units: Units, currency: Currency) -> (Text, BrowserTab) {
  id = fran.send(Server.exercises.add(Details { ..oak_bank.details(), units, currency }))
  tab = fran.open_tab("/exercises/{id}/plot")
  tab.click("Import")
  (id, tab)
}

// Pastes the sheet in place of any other, and returns what Import says of it.
fn answer_to(tab: BrowserTab, sheet: Str) -> Text {
  tab.type("Rows to import", "")
  tab.paste("Rows to import", sheet)
  tab.texts(css("dialog .alert")).join("")
}

fn add_and_mark(tab: BrowserTab) {
  press(tab, ["Add these trees", "My plan", "Star tree 1", "Cut tree 2"])
}

test "a sheet is checked as it's pasted, and a file is imported" {
  play(() => {
    fran = forester()
    tab = fran.open_tab("/exercises/{drafted(fran)}/plot")
    headings = "number,species,diameter,value,wildlife,protected"
    tab.click("Import")
    tab.paste("Rows to import", "{headings}\n8,Ash,30,20,lots,")
    expect tab.has_text(css("dialog"), "Line 2 has “lots” for wildlife")
    expect tab.is_disabled("Add these trees")

    sheet = "{headings}\n8,Ash,30,20,1,\n5,ASH,25,10,0,\n9,oak,90,0,20,yes"
    tab.add_file("plot.csv", "text/csv", sheet.bytes)
    tab.drop_files(css(".drop-zone"), ["plot.csv"])
    expect tab.is_visible("Found 3 trees, with 1 protected.")
    tab.click("Add these trees")
    expect tab.texts(css("tbody tr"))[4..] == [
      "5 Ash 25 cm $10 0",
      "7 Oak Protected 70 cm $150 10",
      "8 Ash 30 cm $20 1",
      "9 Oak Protected 90 cm $0 20",
    ]
  })
}

test "an exercise in centimeters and dollars refuses a sheet in other units" {
  set_time_limit(2m)
  play(() => {
    fran = forester()
    (id, tab) = importing(fran, :metric, :usd)
    sheet =
      "No,Species,DBH (cm),Value,Wildlife,X (m),Y (m)\n1,Oak,40,90,3,0,0\n2,Beech,30,50,1,15,0"
    expect answer_to(tab, sheet.replace("(m)", "(ft)"))
      == "This exercise uses meters, but “X (ft)” doesn't. Import converts nothing."
    expect tab.is_disabled("Add these trees") and fran.send(Server.trees.list(id)).is_empty()

    for (right, wrong, unit) in [
      ("DBH (cm)", "DBH (in)", "centimeters"), ("X (m)", "X (cm)", "meters"),
      ("Value", "Value (EUR)", "dollars"), ("Value", "Value (€)", "dollars"),
    ] {
      expect answer_to(tab, sheet.replace(right, wrong))
        == "This exercise uses {unit}, but “{wrong}” doesn't. Import converts nothing."
    }

    expect answer_to(tab, sheet) == "Found 2 trees, with 0 protected."
    tab.click("Add these trees")
    expect fran.send(Server.trees.list(id))[1].east == 15
  })
}

test "an exercise in inches and euros takes a sheet in those, and no other" {
  set_time_limit(2m)
  play(() => {
    (_, tab) = importing(forester(), :us, :eur)
    sheet = "No,Species,DBH (in),Timber value (€),Wildlife,X (ft),Y (ft)\n1,Oak,16,90,3,0,0\n2,Beech,8,50,1,15,0"
    for (right, wrong, unit) in [
      ("DBH (in)", "DBH (cm)", "inches"),
      ("X (ft)", "X (m)", "feet"),
      ("Timber value (€)", "Timber $", "euros"),
    ] {
      expect answer_to(tab, sheet.replace(right, wrong))
        == "This exercise uses {unit}, but “{wrong}” doesn't. Import converts nothing."
    }

    expect answer_to(tab, sheet) == "Found 2 trees, with 0 protected."
    add_and_mark(tab)
    expect tab.texts(css(".crop-trees .release")) == ["100.0% released"]
    expect tab.texts(css(".crop-trees .competitors")) == ["Competitors: 2. Cut: 2."]
  })
}

test "crown radii aren't positions, and a fence against deer doesn't protect a tree" {
  set_time_limit(2m)
  play(() => {
    (_, tab) = importing(forester(), :metric, :usd)
    fenced = "No,Species,DBH,Value,Wildlife,Protected from deer"
    expect answer_to(tab, "{fenced}\n1,Oak,40,90,3,yes")
      .starts_with("If “Protected from deer” says which trees are protected")
    expect answer_to(tab, "{fenced},Protected\n1,Oak,40,90,3,yes,no")
      == "Found 1 tree, with 0 protected."

    crowns = "No,Species,DBH,Value,Wildlife,North crown radius,East crown radius"
    expect answer_to(tab, "{crowns}\n1,Oak,40,90,3,4.5,3.8\n2,Beech,30,50,1,3,2.5")
      == "Found 2 trees, with 0 protected."
    add_and_mark(tab)
    expect tab.texts(css(".crop-trees li")) == ["1 Oak 40 cm · $90"]
    expect tab.is_visible(
      "Competitors and releases need every tree's position, and 2 trees have none."
    )
  })
}
