// These read back what a trainee is shown of their plan. The answers come from oak_bank.tests.
import calls { Seen }
import test_tabs { BrowserTab, css, role, wait }
import server/scenarios
import ../share/oak_bank
import ../share/target { CropTrees, LargeTrees, Span, SpeciesTrees, Target }
import ./browsing { summary, tick }
import ./classroom { cut_by, drafted, forester, trainee }
import ./main { play }
import ./targets
import ./stages
import ./exercises
import ./trees

with scenarios, test_tabs

// Opens the screen on which a trainee marks Oak Bank.
fn marking(more_targets: [Target] = []) -> BrowserTab {
  fran = forester()
  id = drafted(fran)
  for target in more_targets { fran.send(Server.targets.set(id, target)) }
  fran.send(Server.stages.open(id))
  trainee("ann", fran, id).open_tab("/exercises/{id}/plan")
}

fn style_of(tab: BrowserTab, selector: Str) -> Text? { tab.attribute(css(selector), "style") }

test "the verdict follows each tick" {
  play(() => {
    tab = marking()
    expect summary(tab) == "0 cut, 5 kept Meets 1 of 3 targets"
    tick(tab, [1])
    expect summary(tab) == "1 cut, 4 kept Meets 2 of 3 targets"
    tick(tab, [1, 2, 3])
    expect summary(tab) == "2 cut, 3 kept Meets every target"
    tick(tab, [7])
    expect summary(tab) == "3 cut, 2 kept Fails: cuts a protected tree"
    expect tab.is_visible("Oak 7 must be left standing. No target makes up for that.")
  })
}

test "each kind of target shows what the plan achieves" {
  play(() => {
    tab = marking(more_targets: [
      :keep_value(70),
      :keep_large(LargeTrees { count: 3, diameter: 40 }),
      :keep_species(SpeciesTrees { count: 1, species: "Beech" }),
      :keep_every_species,
    ])
    tick(tab, [2, 4])
    expect tab.texts(css(".scorecard li")) == [
      "Not met: Cut 20% to 30% of the basal area 17%",
      "Not met: Harvest at least $300 of timber $250.50",
      "Not met: Keep at least 85% of the wildlife points 75%",
      "Met: Leave at least 70% of the timber value 74.9%",
      "Not met: Keep at least 3 trees of 40 cm or more 2 of 3",
      "Met: Keep at least 1 Beech 1 of 2",
      "Not met: Keep some of every species 2 of 3",
    ]
  })
}

test "on a phone, the outcome opens from a bar" {
  play(() => {
    tab = marking()
    tab.resize(360, 740)
    tick(tab, [2, 3])
    expect tab.texts(css(".summary")) == ["2 cut, 3 kept Meets every target"]
    expect not tab.overflows_horizontally(css("html"))
    tab.click("Outcome")
    expect tab.texts(css(".scorecard strong")) == ["25%", "$339.50", "85%"]
  })
}

test "the chart and the totals compare the plot before and after" {
  play(() => {
    tab = marking()
    tick(tab, [2, 3])
    expect tab.texts(css(".size-chart li")) == [
      "10–20 before 1 after 1",
      "20–30 before 0 after 0",
      "30–40 before 1 after 0",
      "40–50 before 1 after 0",
      "50–60 before 1 after 1",
      "60–70 before 0 after 0",
      "70–80 before 1 after 1",
    ]
    expect style_of(tab, "li:nth-child(3) .before") == "height: 100%;"
    expect style_of(tab, "li:nth-child(3) .after") == "height: 0%;"
    expect tab.texts(css(".totals > div")) == [
      "Basal area 11.8 m²/ha from 15.7 m²/ha",
      "Standing timber $660.50 from $1,000",
      "Wildlife points 17 from 20",
    ]
  })
}

test "the woodland has a stump for each cut tree, and can be seen as it was" {
  play(() => {
    tab = marking()
    tick(tab, [3])
    expect tab.attribute(css(".felled"), "data-tree") == "3"
    expect tab.name_of(css(".woodland")) == "A woodland of 4 trees"
    tab.click(role(:button, "Before"))
    expect tab.count(css(".felled")) == 0
      and tab.name_of(css(".woodland")) == "A woodland of 5 trees"
  })
}

test "a tree is ticked on the map, if the plot has positions" {
  play(() => {
    expect not marking().is_visible("Map")

    gus = forester("gus")
    id = gus.send(Server.exercises.add_sample())
    tab = gus.open_tab("/exercises/{id}/plan")
    tab.click("Map")
    expect tab.texts(css(".ring ~ text")) == ["48", "45", "22"]
    for number in [18, 5, 18] {
      tab.tap("Cut tree {number}")
      wait(1s)
    }

    tab.press_in("Cut tree 6", "space")
    expect tab.texts(css("svg .cut")) == ["5", "6"] and cut_by(gus, id) == [5, 6]
  })
}

test "dragging a zoomed map doesn't tick the tree that it was held by" {
  play(() => {
    gus = forester("gus")
    id = gus.send(Server.exercises.add_sample())
    tab = gus.open_tab("/exercises/{id}/plan")
    tab.click("Map")
    tab.click("Zoom in")
    wait(1s)
    tab.drag("Cut tree 39", "Cut tree 37")
    wait(1s)
    expect cut_by(gus, id).is_empty()
  })
}

test "a trainee's screen survives random clicks" { play(() => marking().run_random_steps(60)) }

test "a gauge has its target's range, and a needle where the plan is" {
  play(() => {
    tab = marking()
    tick(tab, [1])
    expect style_of(tab, "li:nth-child(1) .zone") == "left: 20%; width: 10%;"
    expect style_of(tab, "li:nth-child(1) .needle") == "left: 25%;"
    expect style_of(tab, "li:nth-child(2) .zone") == "left: 30%; width: 70%;"
    expect style_of(tab, "li:nth-child(2) .needle") == "left: 50%;"
  })
}

test "a draft has no verdict until it has a tree" {
  play(() => {
    fran = forester()
    id = fran.send(Server.exercises.add(oak_bank.details()))
    fran.send(Server.targets.set(id, :keep_wildlife(85)))
    tab = fran.open_tab("/exercises/{id}/class")
    expect tab.texts(css(".preparations .badge")) == ["To do", "Done", "To do"]
    tab.click("My plan")
    expect tab.count(css(".summary, .scorecard")) == 0
    tab.click("Enter the trees")
    expect tab.address() == "/exercises/{id}/plot"

    fran.send(Server.trees.add(id, oak_bank.measured(1, "Oak", 50, 500, 4)))
    tab.click("My plan")
    expect summary(tab) == "0 cut, 1 kept Meets every target"
    expect tab.texts(css(".scorecard li")) == ["Met: Keep at least 85% of the wildlife points 100%"]
    tab.click("Class")
    expect tab.texts(css(".preparations .badge")) == ["Done", "Done", "Done"]
  })
}

const one_of_each_kind: List<Target> = [
  :cut_basal_area(Span { least: 20, most: 30 }),
  :earn(300),
  :keep_value(70),
  :keep_wildlife(85),
  :keep_large(LargeTrees { count: 1, diameter: 40 }),
  :keep_species(SpeciesTrees { count: 1, species: "Oak" }),
  :keep_every_species,
  :release_crop(CropTrees { count: 1, species: none, least_value: 0, release: 50 }),
]

test "no screen judges a plan for a plot that has no trees, whatever its target" {
  set_time_limit(5m)
  play(() => {
    (fran, oak) = (forester(), copy oak_bank.stand()[0])
    id = fran.send(Server.exercises.add(oak_bank.details()))
    fran.send(Server.trees.add(id, oak))
    if one_of_each_kind.get(each(0..=one_of_each_kind.size)) is some(target) {
      fran.send(Server.targets.set(id, target))
    }

    tab = fran.open_tab("/exercises/{id}/plan")
    expect tab.count(css(".outcome .summary")) == 1
    fran.send(Server.trees.delete(id, Seen.of(oak)))
    fran_id = fran.send(Server.exercises.one(id)).forester_id
    for section in ["plot", "targets", "plan", Text("plans/{fran_id}"), "class"] {
      tab.visit("/exercises/{id}/{section}")
      expect tab.is_visible("Oak Bank") and not tab.screen().contains("Meets")
      expect tab.count(css(".summary, .scorecard, .gauge")) == 0
    }

    expect tab.texts(css(".preparations li")).last() == "Mark a plan of your own that passes To do"
  })
}
