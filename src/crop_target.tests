// The target for releasing crop trees, from setting it to the verdict.
import calls { Edit, Seen }
import test_tabs { BrowserTab, css, wait }
import server/scenarios
import ../share/oak_bank { placed }
import ../share/plot { Details }
import ../share/target { CropTrees, Target, TreeCount }
import ../share/tree { Tree }
import ./browsing { press, summary }
import ./classroom {
  anns_class, cut, cut_by, drafted, forester, opened_sample, passing_cut, passing_stars, refusal,
  star, starred_by, trainee,
}
import ./exercises
import ./main { play }
import ./results
import ./roster
import ./stages
import ./targets
import ./trees

with scenarios, test_tabs

fn gauge(tab: BrowserTab) -> Text { tab.texts(css(".scorecard li:last-child")).join("") }
fn counting(tab: BrowserTab) -> List<Text> { tab.texts(css(".crop-trees .counting")) }
fn releases(tab: BrowserTab) -> List<Text> { tab.texts(css(".crop-trees .release")) }

fn best_oaks(count: TreeCount) -> Target {
  :release_crop(CropTrees { count, species: "Oak", least_value: 150, release: 50 })
}

const sentence = "Release at least 4 Oak crop trees worth $150 or more, each by 50%"
const counts = "Counts toward the target."

test "a plan passes once four crop trees are released, but not with the same ticks alone" {
  play(() => {
    (fran, ann, id) = anns_class()
    tab = ann.open_tab("/exercises/{id}/plan")
    expect summary(tab) == "10 cut, 52 kept Meets 6 of 7 targets"
    expect gauge(tab) == "Not met: {sentence} 3 count"
    expect counting(tab)
      == [counts, counts, counts, "Doesn't count: it is released by less than 50%."]

    tab.click("Cut tree 29")
    expect releases(tab)[3] == "69.6% released" and gauge(tab) == "Met: {sentence} 4 count"
    expect summary(tab) == "11 cut, 51 kept Meets every target"

    bo = trainee("bo", fran, id)
    cut(bo, id, passing_cut)
    expect summary(bo.open_tab("/exercises/{id}/plan", browser: "bo"))
      == "11 cut, 51 kept Meets 6 of 7 targets"
    class = fran.send(Server.roster.list(id)).sorted_by(it => it.name[..])
    expect class.map(it => (it.targets_met, it.verdict))
      == [(7, :meets_targets), (6, :misses_targets)]

    fran.send(Server.stages.close(id))
    closed = ann.send(Server.results.of_class(id))
    expect closed.targets.map(it => it.met_by) == [2, 2, 2, 2, 2, 2, 1]
    expect closed.plans.map(it => it.verdict) == [:meets_targets, :misses_targets]
  })
}

test "a phone's later star wins over a laptop's tick, and a tree that doesn't count does no harm" {
  set_time_limit(2m)
  play(() => {
    (_, ann, id) = anns_class()
    cut(ann, id, [29])
    phone = ann.open_tab("/exercises/{id}/plan", browser: "phone")
    laptop = ann.open_tab("/exercises/{id}/plan", browser: "laptop")
    phone.set_network(:offline)
    laptop.click("Cut tree 27")
    expect cut_by(ann, id).has(27) and starred_by(ann, id) == [5, 12, 17]
    expect gauge(laptop) == "Not met: {sentence} 3 count"

    for _ in 0..2 { phone.click("Star tree 27") }
    has_given_up = each(false, true)
    if has_given_up { wait(2m) }
    phone.set_network(:ok)
    wait(30s)
    if has_given_up { phone.click("Save now") }
    wait(2s)
    expect not cut_by(ann, id).has(27) and starred_by(ann, id) == [5, 12, 17, 27]
    expect summary(laptop) == "11 cut, 51 kept Meets every target"

    phone.click("Star tree 1")
    expect releases(phone)[0] == "Already free"
    expect counting(phone)[0]
      == "Doesn't count: it isn't Oak, is worth under $150, and has no competitors."
    expect summary(phone) == "11 cut, 51 kept Meets every target"
  })
}

test "a crop tree stops counting once one of its competitors is starred" {
  play(() => {
    fran = forester()
    id = opened_sample(fran)
    bo = trainee("bo", fran, id)
    star(bo, id, [35])
    cut(bo, id, [24, 33, 57])
    tab = bo.open_tab("/exercises/{id}/plan")
    expect releases(tab) == ["59.4% released"] and counting(tab) == [counts]
    expect gauge(tab) == "Not met: {sentence} 1 counts"
    tab.click("Star tree 34")
    expect releases(tab)[1] == "59.4% released" and gauge(tab) == "Not met: {sentence} 0 count"
    expect counting(tab) == [
      "Doesn't count: it is worth under $150, is released by less than 50%, and has a starred competitor (35).",
      "Doesn't count: it has a starred competitor (34).",
    ]
  })
}

test "the sample opens if six crop trees are asked for, and says why not if seven are" {
  play(() => {
    fran = forester()
    id = fran.send(Server.exercises.add_sample())
    fran.send(Server.targets.set(id, best_oaks(7)))
    reason = "Too few trees could count as crop trees: 6 of the 7 that the target asks for."
    tab = fran.open_tab("/exercises/{id}/targets")
    expect tab.is_visible(reason)
    tab.click("Class")
    tab.click("Open the exercise")
    expect tab.has_text(css("body"), reason) and fran.send(Server.exercises.one(id)).stage is :draft

    fran.send(Server.targets.set(id, best_oaks(6)))
    fran.send(Server.stages.open(id))
    expect fran.send(Server.exercises.one(id)).targets[6..] == [best_oaks(6)]
  })
}

test "with a position missing, the sample only opens without that target, and stars still work" {
  play(() => {
    fran = forester()
    id = fran.send(Server.exercises.add_sample())
    spruce = copy fran.send(Server.trees.list(id))[0]
    _ = fran.send(Server.trees.update(id, 1, Edit.of(spruce, Tree {
      ..spruce,
      east: none,
      north: none,
    })))

    expect refusal(fran, Server.stages.open(id))
      == "Tree 1 has no position, and the crop tree target needs every tree's."
    tab = fran.open_tab("/exercises/{id}/plan")
    press(tab, ["Star tree 5", "Cut tree 4"])
    expect counting(tab) == ["Doesn't count: it has no release until every tree has a position."]
    expect gauge(tab) == "Not met: {sentence} 0 count"

    fran.send(Server.targets.remove(id, Seen.of(best_oaks(4))))
    fran.send(Server.stages.open(id))
    press(tab, ["Star tree 12", "Map"])
    expect tab.texts(css(".crop-trees li")) == ["5 Oak 53 cm · $258", "12 Oak 45 cm · $240"]
    expect tab.is_visible(
      "Competitors and releases need every tree's position, and 1 tree has none."
    )
    expect tab.count(css("svg .crop")) == 2 and tab.count(css(".links")) == 0
  })
}

test "a plot in inches and feet is judged in those, by the page and by the server" {
  play(() => {
    fran = forester()
    id = fran.send(Server.exercises.add(Details { ..oak_bank.details(), units: :us }))
    fran.send(Server.trees.add_all(id, [
      placed(1, 16, 0, 0), placed(2, 8, 20, 0), placed(3, 8, 0, 20.01),
    ]))
    fran.send(Server.targets.set(id, :release_crop(CropTrees {
      count: 1,
      species: none,
      least_value: 0,
      release: 100,
    })))

    fran.send(Server.stages.open(id))
    tab = trainee("ann", fran, id).open_tab("/exercises/{id}/plan")
    press(tab, ["Star tree 1", "Cut tree 2", "Map"])
    expect tab.texts(css(".competitors")) == ["Competitors: 2. Cut: 2."]
    expect tab.attribute(css(".links"), "d")?.contains("L") == true
    expect summary(tab) == "1 cut, 2 kept Meets every target"
    expect fran.send(Server.roster.list(id))[0].verdict is :meets_targets
    fran.send(Server.stages.close(id))
    expect fran.send(Server.results.of_class(id)).targets[0].met_by == 1
  })
}

test "a sample that has only the six earlier targets is judged without stars" {
  play(() => {
    fran = forester()
    id = fran.send(Server.exercises.add_sample())
    fran.send(Server.targets.remove(id, Seen.of(best_oaks(4))))
    fran.send(Server.stages.open(id))
    cut(trainee("ann", fran, id), id, passing_cut.filter(number => number != 29))
    fran.send(Server.stages.close(id))
    closed = fran.send(Server.results.of_class(id))
    expect closed.targets.size == 6 and closed.plans.map(it => it.verdict) == [:meets_targets]
  })
}

test "a forester's own plan needs its stars to pass" {
  play(() => {
    fran = forester()
    id = fran.send(Server.exercises.add_sample())
    cut(fran, id, passing_cut)
    tab = fran.open_tab("/exercises/{id}/class")
    expect tab.texts(css(".preparations .badge")) == ["Done", "Done", "To do"]
    star(fran, id, passing_stars)
    wait(2s)
    expect tab.texts(css(".preparations .badge")) == ["Done", "Done", "Done"]
  })
}

test "of two targets that are out of reach, opening gives the reason of the one that has one" {
  play(() => {
    fran = forester()
    id = drafted(fran)
    fran.send(Server.targets.set(id, :earn(900)))
    wanted = CropTrees { count: 1, species: none, least_value: 0, release: 50 }
    fran.send(Server.targets.set(id, :release_crop(wanted)))
    no_plan = "No plan can meet this in this plot."
    reason = "Tree 1 has no position, and the crop tree target needs every tree's."
    tab = fran.open_tab("/exercises/{id}/targets")
    expect tab.texts(css(".targets li:nth-child(3) .danger")) == [no_plan]
    expect tab.texts(css(".targets .danger")) == [no_plan, no_plan, reason]
    expect refusal(fran, Server.stages.open(id)) == reason
  })
}
