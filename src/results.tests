import calls { Edit }
import test_tabs { css }
import server/scenarios { TestClient, wait }
import ../share/oak_bank
import ./account { joined }
import ./classroom {
  class_in_sample, class_of_one, cut, forester, opened, opened_sample, refusal, star, trainee,
}
import ./main { play }
import ./plans
import ./stages

with scenarios

data Class { id: Text, fran: TestClient, ann: TestClient }

// Ed decides to keep every tree, which counts. Flo never starts, which doesn't.
fn marked_class() -> Class {
  fran = forester()
  id = opened(fran)
  cut(fran, id, [1, 4])
  _ = fran.send(Server.plans.set_note(id, 2, Edit.of("", "It shelters the oak's stem.")))
  ann = trainee("ann", fran, id)
  cut(ann, id, [2, 3])
  cut(trainee("bo", fran, id), id, [1, 3])
  cut(trainee("cy", fran, id), id, [3, 7])
  cut(trainee("di", fran, id), id, [2, 3])
  trainee("ed", fran, id).send(Server.plans.finish(id, Set()))
  _ = trainee("flo", fran, id)
  Class { id, fran, ann }
}

fn closed_class() -> Class {
  class = marked_class()
  class.fran.send(Server.stages.close(class.id))
  class
}

test "there are no results before closing, and never any for an outsider" {
  play(() => {
    Class { id, fran, ann } = marked_class()
    expect refusal(ann, Server.results.of_class(id))
      == "The results are hidden until the exercise closes."
    expect ann.send(Server.plans.foresters(id)) fails e and e.kind is :not_found
    fran.send(Server.stages.close(id))
    expect joined("mal").send(Server.results.of_class(id)) fails e and e.kind is :not_found
  })
}

test "the results count each trainee who made a plan, and not the forester" {
  play(() => {
    Class { id, fran, ann } = closed_class()
    results = ann.send(Server.results.of_class(id))
    expect results == fran.send(Server.results.of_class(id))
    expect results.splits.map(it => Text("{it.tree.number}: {it.cut}-{it.kept}"))
      == ["2: 2-3", "1: 1-4", "3: 4-1", "7: 1-4", "4: 0-5"]
    expect results.targets.map(it => it.met_by) == [2, 3, 3]
    expect results.plans.map(it => it.income) == [0, 249.50, 339.50, 339.50, 599.50]
  })
}

test "even a class of two gets its counts" {
  play(() => {
    fran = forester()
    id = opened(fran)
    ann = trainee("ann", fran, id)
    cut(ann, id, [2, 3])
    cut(trainee("bo", fran, id), id, [1, 3])
    fran.send(Server.stages.close(id))
    splits = ann.send(Server.results.of_class(id)).splits
    expect splits.map(it => Text("{it.tree.number}: {it.cut}-{it.kept}"))
      == ["1: 1-1", "2: 1-1", "3: 2-0", "4: 0-2", "7: 0-2"]
  })
}

// Each of these trees differs from the first in just one way, so their plans tie in the others.
test "the results are the same in whatever order the class signed up" {
  ash = oak_bank.measured(1, "Ash", 30, 100, 5)
  stand = [
    copy ash,
    Tree { ..ash, number: 2, timber_value: 200 },
    Tree { ..ash, number: 3, wildlife: 6 },
    Tree { ..ash, number: 4, is_protected: true },
  ]
  class = [oak_bank.marking([1]), oak_bank.marking([each(2, 3, 4)])]
  expect summed_up(stand, [:earn(1)], :metric, class)
    == summed_up(stand, [:earn(1)], :metric, class.reversed())
}

test "a plan with only a note, or whose ticks were all taken back, doesn't count" {
  play(() => {
    fran = forester()
    id = opened(fran)
    (ann, bo) = (trainee("ann", fran, id), trainee("bo", fran, id))
    _ = ann.send(Server.plans.set_note(id, 2, Edit.of("", "Forked")))
    for is_cut in [true, false] { bo.send(Server.plans.set_cut(id, 2, is_cut)) }
    fran.send(Server.stages.close(id))
    expect ann.send(Server.results.of_class(id)).plans.is_empty()
  })
}

test "a trainee sees which trees divided the class, and what they and the forester chose"
    with test_tabs {
  play(() => {
    tab = closed_class().ann.open_tab("/")
    tab.click("Oak Bank")
    expect tab.texts(css(".stats > div"))
      == ["Plans 5", "Passed 2", "Cut a protected tree 1", "Trees all agreed on 1 of 5"]
    expect tab.texts(css(".divided .tag")) == ["2", "1", "3", "7"]
    expect tab.texts(css(".divided li:first-child > *")) == [
      "2 Beech 40 cm · $240 · wildlife 2",
      "2 cut 3 kept",
      "The forester kept it. “It shelters the oak's stem.”",
      "You cut it.",
    ]
    expect tab.attribute(css(".divided li:first-child .track > div"), "style")?.contains(" 40%")
      == true
    expect tab.texts(css("tbody tr")) == [
      "2 Beech 40 cm $240 2 2 cut 3 kept Kept Cut",
      "1 Oak 50 cm $500 4 1 cut 4 kept Cut Kept",
      "3 Beech 30 cm $99.50 1 4 cut 1 kept Kept Cut",
      "7 Oak Protected 70 cm $150 10 1 cut 4 kept Kept Kept",
      "4 Birch 10 cm $10.50 3 0 cut 5 kept Cut Kept",
    ]
  })
}

test "a class of one agrees on everything, and a class of none has no results" with test_tabs {
  play(() => {
    fran = forester()
    (alone, empty) = (opened(fran), opened(fran))
    cut(trainee("ann", fran, alone), alone, [1])
    for id in [copy alone, copy empty] { fran.send(Server.stages.close(id)) }
    expect fran.open_tab("/exercises/{alone}/results").is_visible("The class agreed on every tree.")
    expect fran.open_tab("/exercises/{empty}/results")
      .is_visible("No trainee made a plan, so there's nothing to compare.")
  })
}

test "the charts show each target's passes, and each plan's income and wildlife" with test_tabs {
  play(() => {
    class = closed_class()
    tab = class.ann.open_tab("/exercises/{class.id}/results")
    expect tab.texts(css(".targets-met li")) == [
      "Cut 20% to 30% of the basal area 2 of 5",
      "Harvest at least $300 of timber 3 of 5",
      "Keep at least 85% of the wildlife points 3 of 5",
    ]
    expect tab.texts(css(".dot")) == [
      "Missed a target: $0, wildlife 20",
      "Cut a protected tree: $249.50, wildlife 9",
      "Passed: $339.50, wildlife 17",
      "Passed: $339.50, wildlife 17",
      "Missed a target: $599.50, wildlife 15",
      "Forester: $510.50, wildlife 13",
      "You: $339.50, wildlife 17",
    ]
    expect tab.texts(css(".axis")) == ["20 Wildlife points kept 9", "$0 Timber harvested $599.50"]
    place = tab.attribute(css(".dot.dot-own"), "style") else ""
    expect place.contains("left: 56%") and place.contains("bottom: 72%")
  })
}

test "each plan's figures in the chart can be read with a keyboard" with test_tabs {
  play(() => {
    class = closed_class()
    tab = class.ann.open_tab("/exercises/{class.id}/results")
    tab.press_in(css(".dot.dot-forester"), "tab")
    wait(1s)
    expect tab.texts(css("[role=tooltip]")) == ["You: $339.50, wildlife 17"]
  })
}

test "a keyboard can reach every tooltip in an exercise" with test_tabs {
  play(() => {
    class = closed_class()
    section = each("plot", "targets", "plan", "class", "results")
    tab = class.fran.open_tab("/exercises/{class.id}/{section}")
    expect tab.count(css("[data-tip]:not(a, button, [tabindex='0'])")) == 0
  })
}

test "the map colors each tree by how far the class agreed" with test_tabs {
  play(() => {
    fran = forester()
    id = opened_sample(fran)
    cut(trainee("ann", fran, id), id, [1, 2, 3, 4])
    cut(trainee("bo", fran, id), id, [1, 2, 3])
    cut(trainee("cy", fran, id), id, [1, 2])
    cut(trainee("di", fran, id), id, [1])
    fran.send(Server.stages.close(id))
    tab = fran.open_tab("/exercises/{id}/results")
    for i, level in ["all_cut", "most_cut", "contested", "most_kept"] {
      expect tab.texts(css("svg .level-{level}")) == ["{i + 1}"]
    }

    expect tab.count(css("svg .level-all_kept")) == 58
  })
}

test "the counts can be downloaded" with test_tabs {
  play(() => {
    class = closed_class()
    tab = class.fran.open_tab("/exercises/{class.id}/results")
    tab.click("Download")
    expect tab.downloads()[0].body.utf8_lossy().lines()[1]
      == "1,Oak,50.0,500.00,4,no,,,1,4,cut,0,no"
  })
}

test "the results list each tree that a counted plan or the forester starred" with test_tabs {
  play(() => {
    fran = forester()
    id = opened(fran)
    (ann, bo, cy) = (trainee("ann", fran, id), trainee("bo", fran, id), trainee("cy", fran, id))
    _ = trainee("di", fran, id)
    star(ann, id, [1])
    cut(ann, id, [2, 3])
    star(bo, id, [1, 7])
    star(cy, id, [2])
    cut(cy, id, [1])
    star(fran, id, [3, 7])
    fran.send(Server.stages.close(id))

    tab = ann.open_tab("/exercises/{id}/results")
    expect tab.texts(css(".stats > div"))[0] == "Plans 3"
    expect tab.texts(css(".starred-trees tbody tr"))
      == ["1 Oak 2 1 No", "2 Beech 1 1 No", "7 Oak Protected 1 0 Yes", "3 Beech 0 1 Yes"]
    tab.click("Download")
    lines = tab.downloads()[0].body.utf8_lossy().lines().map(line => Text(line))
    expect lines[0].ends_with(",class cut,class kept,forester,class crop,forester crop")
    expect lines[5] == "7,Oak,70.0,150.00,10,yes,,,0,3,kept,1,yes"
    tab.click("Forester's plan")
    expect tab.texts(css(".crop-trees .tag")) == ["3", "7"] and tab.is_disabled("Star tree 3")
  })
}

test "the forester's crop trees are listed even if no trainee made a plan" with test_tabs {
  play(() => {
    fran = forester()
    id = opened(fran)
    star(fran, id, [1])
    fran.send(Server.stages.close(id))
    expect fran.open_tab("/exercises/{id}/results").texts(css("tbody tr")) == ["1 Oak 0 0 Yes"]
  })
}

test "a starred tree counts as kept on its card, in its row and in the download" with test_tabs {
  play(() => {
    (fran, ann, id) = class_of_one()
    for member in [copy fran, copy ann] { star(member, id, [2]) }
    cut(trainee("bo", fran, id), id, [2])
    fran.send(Server.stages.close(id))
    tab = ann.open_tab("/exercises/{id}/results")
    expect tab.texts(css(".divided li > *"))[1..]
      == ["1 cut 1 kept", "The forester kept it.", "You kept it."]
    expect tab.texts(css("tbody tr:has(.split-bar)"))[0]
      == "2 Beech 40 cm $240 2 1 cut 1 kept Kept Kept"
    tab.click("Download")
    expect tab.downloads()[0].body.utf8_lossy().lines()[2]
      == "2,Beech,40.0,240.00,2,no,,,1,1,kept,1,yes"
  })
}

test "only six of the trees that divided the class get a card" with test_tabs {
  play(() => {
    (fran, ann, id) = class_in_sample()
    cut(ann, id, [1, 2, 3, 4, 5, 6, 7, 8])
    cut(trainee("bo", fran, id), id, [1])
    fran.send(Server.stages.close(id))
    tab = ann.open_tab("/exercises/{id}/results")
    expect tab.texts(css(".stats > div")).last() == "Trees all agreed on 55 of 62"
    expect tab.texts(css(".divided .tag")) == ["2", "3", "4", "5", "6", "7"]
  })
}
