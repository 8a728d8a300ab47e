import test_tabs { BrowserTab, css }
import server/scenarios
import ../share/oak_bank
import ../share/target { LargeTrees }
import ../share/tree { Tenths }
import ./classroom { drafted, forester }
import ./main { play }
import ./exercises

with scenarios

fn set_by_form(tab: BrowserTab, subject: Str, entries: [(Str, Str)], hint: Str = "") {
  tab.type("Subject", subject)
  for entry in entries { tab.type(entry.0, entry.1) }
  if not hint.is_empty() { expect tab.is_visible(hint) }
  tab.click("Set target")
}

test "a forester sets each kind of target, and one on the same subject is replaced" with test_tabs {
  play(() => {
    fran = forester()
    tab = fran.open_tab("/exercises/{drafted(fran)}/targets")

    // The trunks' cross sections come to π/4 square meters, on a twentieth of a hectare.
    span = [("Cut at least (%)", "15"), ("Cut at most (%)", "35")]
    set_by_form(tab, "How heavily to thin", span, hint: "The basal area is now 15.7 m²/ha.")
    set_by_form(
      tab,
      "Income from the harvest",
      [("Least income (USD)", "250")],
      hint: "All the timber is worth $1,000.",
    )
    set_by_form(
      tab,
      "Worth to wildlife",
      [("Points to keep (%)", "80")],
      hint: "The plot has 20 points.",
    )
    set_by_form(tab, "Timber left to grow", [("Value to leave (%)", "60")])
    set_by_form(
      tab,
      "Large trees",
      [("Trees to keep", "2"), ("From (cm)", "40")],
      hint: "The plot has 3 of that size or more.",
    )
    set_by_form(tab, "A species to favor", [("Trees to keep", "1"), ("Species", "Beech (2)")])
    set_by_form(tab, "The mix of species", [])
    expect tab.texts(css(".targets li")) == [
      "Leave every protected tree standing This always applies. The plot has 1.",
      "Cut 15% to 35% of the basal area",
      "Harvest at least $250 of timber",
      "Keep at least 80% of the wildlife points",
      "Leave at least 60% of the timber value",
      "Keep at least 2 trees of 40 cm or more",
      "Keep at least 1 Beech",
      "Keep some of every species",
    ]
  })
}

fn set_crop_target(tab: BrowserTab, count: Str, species: Str, value: Str, release: Str) {
  set_by_form(tab, "Crop trees to release", [
    ("Crop trees", count),
    ("Species", species),
    ("Least value (USD)", value),
    ("Release each by (%)", release),
  ])
}

test "an exercise has one crop tree target, of one species or any" with test_tabs {
  play(() => {
    fran = forester()
    id = fran.send(Server.exercises.add_sample())
    tab = fran.open_tab("/exercises/{id}/targets")
    set_crop_target(tab, "2", "Oak (15)", "99.50", "0")
    expect tab.has_text(css("form"), "Enter a whole percentage, from 1 to 100.")
    set_crop_target(tab, "2", "Oak (15)", "99.50", "100")
    expect tab.texts(css(".targets li"))[7..]
      == ["Release at least 2 Oak crop trees worth $99.50 or more, each by 100%"]

    tab.type("Subject", "Crop trees to release")
    tab.type("Species", "Oak (15)")
    set_crop_target(tab, "1", "Any", "0", "1")
    expect tab.texts(css(".targets li"))[7..] == ["Release at least 1 crop tree by 1%"]
  })
}

test "a range that's backward is refused, and a target can be removed" with test_tabs {
  play(() => {
    fran = forester()
    id = drafted(fran)
    tab = fran.open_tab("/exercises/{id}/targets")
    set_by_form(tab, "How heavily to thin", [("Cut at least (%)", "40")])
    expect tab.has_text(css("form"), "The first percentage can't be above the second.")
    tab.click("Remove: Keep at least 85% of the wildlife points")
    expect fran.send(Server.exercises.one(id)).targets == oak_bank.targets()[..2]
  })
}

test "a target that has changed isn't removed, and an exercise has 20 at most" {
  play(() => {
    fran = forester()
    id = drafted(fran)
    expect fran.send(Server.targets.remove(id, Seen.of(Target.earn(250)))) fails e
      and e.code == "changed_elsewhere"
    for size in 1..=17 {
      fran.send(Server.targets.set(id, :keep_large(LargeTrees {
        count: 1,
        diameter: Tenths.units(size * 10),
      })))
    }

    expect fran.send(Server.targets.set(id, :keep_every_species)) fails e
      and e.message == "An exercise can have up to 20 targets."
  })
}

test "a target that no plan can meet is pointed out" with test_tabs {
  play(() => {
    fran = forester()
    tab = fran.open_tab("/exercises/{drafted(fran)}/targets")
    set_by_form(tab, "Income from the harvest", [("Least income (USD)", "900")])
    expect tab.texts(css("li", showing: "No plan"))
      == ["Harvest at least $900 of timber No plan can meet this in this plot."]
  })
}
