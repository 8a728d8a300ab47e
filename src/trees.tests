import test_tabs { BrowserTab, css }
import server/scenarios { wait }
import ../share/oak_bank { measured }
import ./classroom { drafted, forester }
import ./main { play }

with scenarios

fn enter_tree(tab: BrowserTab, species: Str, diameter: Str) {
  tab.type(css("#species"), species)
  tab.type("Diameter (cm)", diameter)
  tab.type("Timber value (USD)", "80")
  tab.type("Wildlife points", "6")
  tab.click("Add this tree")
}

test "the plot lists each tree as it was measured" with test_tabs {
  play(() => {
    fran = forester()
    tab = fran.open_tab("/exercises/{drafted(fran)}/plot")
    expect tab.is_visible("5 trees")
    expect tab.texts(css("tbody tr")) == [
      "1 Oak 50 cm $500 4",
      "2 Beech 40 cm $240 2",
      "3 Beech 30 cm $99.50 1",
      "4 Birch 10 cm $10.50 3",
      "7 Oak Protected 70 cm $150 10",
    ]
  })
}

test "trees are entered one after another, and a species keeps one spelling" with test_tabs {
  play(() => {
    fran = forester()
    id = drafted(fran)
    tab = fran.open_tab("/exercises/{id}/plot")
    tab.click("Add trees")
    tab.click("Protected: cutting it fails a plan")
    enter_tree(tab, " beech ", "33.5")
    enter_tree(tab, "Yew ", "0")
    expect tab.is_visible("Enter a diameter from 1 to 999.")
    enter_tree(tab, "Yew ", "21")
    expect fran.send(Server.trees.list(id))[5..] == [
      Tree { ..measured(8, "Beech", 33.5, 80, 6), is_protected: true },
      measured(9, "Yew", 21, 80, 6),
    ]
  })
}

test "a tree is renumbered, but not to a number that's taken, and then deleted" with test_tabs {
  play(() => {
    fran = forester()
    tab = fran.open_tab("/exercises/{drafted(fran)}/plot")
    tab.click("Change tree 2")
    tab.click("Edit this tree")
    tab.type("Number", "7")
    tab.click("Save")
    expect tab.is_visible("The plot already has a tree 7.")
    tab.type("Number", "5")
    tab.click("Save")
    expect tab.texts(css(".tree-number")) == ["1", "3", "4", "5", "7"]
    tab.click("Change tree 5")
    tab.click("Delete this tree")
    tab.click("Delete")
    expect tab.texts(css(".tree-number")) == ["1", "3", "4", "7"]
  })
}

fn move_tree(tab: BrowserTab, number: Int, east: Str, north: Str) {
  tab.click("Change tree {number}")
  tab.click("Edit this tree")
  tab.type("East (m)", east)
  tab.type("North (m)", north)
  tab.click("Save")
}

test "a tree is given a position, moved, and taken off the map" with test_tabs {
  set_time_limit(2m)
  play(() => {
    fran = forester()
    (id, beech) = (drafted(fran), copy oak_bank.stand()[1])
    tab = fran.open_tab("/exercises/{id}/plot")
    move_tree(tab, 2, "12.5", "-3")
    expect fran.send(Server.trees.list(id))[1] == Tree { ..beech, east: 12.5, north: -3 }

    move_tree(tab, 2, "0", "5000.01")
    expect tab.is_visible("Enter a distance from -5000 to 5000.")
    tab.type("North (m)", "5000")
    tab.click("Save")
    expect fran.send(Server.trees.list(id))[1] == Tree { ..beech, east: 0, north: 5_000 }

    map = fran.open_tab("/exercises/{id}/plan", browser: "phone")
    move_tree(tab, 3, "8", "4")
    wait(2s)
    map.click("Map")
    expect map.texts(css(".disc ~ text")) == ["2", "3"]

    for number in [2, 3] { move_tree(tab, number, "", "") }
    expect fran.send(Server.trees.list(id)) == oak_bank.stand()
  })
}

test "a screen that's out of date can't overwrite a tree or delete it" {
  play(() => {
    fran = forester()
    (id, birch) = (drafted(fran), measured(4, "Birch", 10, 10.50, 3))
    _ = fran.send(Server.trees.update(id, 4, Edit.of(birch, Tree { ..birch, is_protected: true })))
    expect fran.send(Server.trees.update(id, 4, Edit.of(birch, Tree {
      ..birch,
      diameter: 11,
    }))) fails e and e.code == "changed_elsewhere"

    expect fran.send(Server.trees.delete(id, Seen.of(birch))) fails e
      and e.code == "changed_elsewhere"
    expect fran.send(Server.trees.add(id, birch)) fails e
      and e.message == "The plot already has a tree 4."
  })
}

test "an import that clashes with a tree adds none, and a plot holds 1,000 at most" {
  play(() => {
    fran = forester()
    id = drafted(fran)
    clashing: List<Tree> = [measured(8, "Ash", 30, 20, 1), measured(7, "Ash", 30, 20, 1)]
    expect fran.send(Server.trees.add_all(id, clashing)) fails e
      and e.message == "The plot already has a tree 7."
    expect fran.send(Server.trees.list(id)) == oak_bank.stand()

    fran.send(
      Server.trees.add_all(id, List.filled_by(995, i => measured(100 + i, "Ash", 30, 20, 1)))
    )
    expect fran.send(Server.trees.add(id, clashing[0])) fails e
      and e.message == "A plot can have up to 1,000 trees."
  })
}
