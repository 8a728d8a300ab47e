// Starring crop trees, which is treated as ticking is.
import calls { Edit, Seen }
import test_tabs { BrowserTab, css }
import server/scenarios { TestClient, wait }
import ../share/tree { Tree }
import ./account { joined }
import ./browsing { named_in_notice, press, press_with_no_signal, ticked_on }
import ./classroom {
  class_in_sample, class_of_one, cut, cut_by, forester, opened, opened_sample, refusal, star,
  starred_by, too_late, trainee,
}
import ./exercises
import ./main { play }
import ./plans
import ./results
import ./roster
import ./stages
import ./trees

with scenarios

test "starring a cut tree unticks it, and ticking a crop tree takes its star away" {
  play(() => {
    (fran, ann, id) = class_of_one()
    cut(ann, id, [2, 3])
    star(ann, id, [1, 2, 7, 7])
    expect cut_by(ann, id) == [3] and starred_by(ann, id) == [1, 2, 7]
    cut(ann, id, [1])
    ann.send(Server.plans.set_cut(id, 7, false))
    expect cut_by(ann, id) == [1, 3] and starred_by(ann, id) == [2]
    expect starred_by(fran, id).is_empty()
    expect refusal(ann, Server.plans.star(id, 5)) == "The plot has no tree 5."
    expect joined("mal").send(Server.plans.star(id, 1)) fails e and e.kind is :not_found
  })
}

test "finishing is refused unless the saved stars are those on the screen" {
  play(() => {
    (_, ann, id) = class_of_one()
    star(ann, id, [1])
    for shown in [Set<Int>(), Set.of([2]), Set.of([1, 2])] {
      expect refusal(ann, Server.plans.finish(id, Set(), starred: shown))
        .starts_with("Your ticks and stars weren't all saved.")
    }

    ann.send(Server.plans.finish(id, Set(), starred: Set.of([1])))
    expect ann.send(Server.plans.mine(id)).is_finished
  })
}

test "a star starts a plan and makes it count, unless it's taken back before closing" {
  play(() => {
    fran = forester()
    id = opened(fran)
    (ann, bo) = (trainee("ann", fran, id), trainee("bo", fran, id))
    for member in [copy ann, copy bo] { star(member, id, [1]) }
    bo.send(Server.plans.set_cut(id, 1, false))
    expect fran.send(Server.roster.list(id)).sorted_by(it => it.name[..]).map(it => it.status)
      == [:unfinished, :not_started]

    fran.send(Server.stages.close(id))
    expect ann.send(Server.results.of_class(id)).plans.size == 1
    for member in [copy ann, copy fran] {
      expect refusal(member, Server.plans.star(id, 2)) == too_late
      expect refusal(member, Server.plans.set_cut(id, 1, false)) == too_late
    }
  })
}

test "stars follow a renumbered tree, go with a deleted one, and are only copied with the box on"
    with test_tabs {
  play(() => {
    fran = forester()
    id = fran.send(Server.exercises.add_sample())
    stand = fran.send(Server.trees.list(id))
    star(fran, id, [5, 12])
    _ = fran.send(Server.trees.update(id, 5, Edit.of(stand[4], Tree { ..stand[4], number: 105 })))
    fran.send(Server.trees.delete(id, Seen.of(stand[11])))
    expect starred_by(fran, id) == [105]

    tab = fran.open_tab("/exercises/{id}/class")
    tab.click("More")
    tab.click("Copy for another class")
    brings_plan = each(false, true)
    if brings_plan { tab.click("Bring my ticks, stars and notes") }
    tab.click("Copy")
    newest = copy fran.send(Server.exercises.list())[0].exercise
    expect newest.id != id and newest.targets.size == 7
    expect starred_by(fran, newest.id) == if brings_plan { [105] } else { [] }
  })
}

// What each of Oak Bank's trees shows, by its box and its star.
fn choices_on(tab: BrowserTab) -> Text {
  [1, 2, 3, 4, 7]
    .map(number => {
      is_starred = tab.attribute("Star tree {number}", "aria-pressed") == "true"
      match (tab.is_checked("Cut tree {number}"), is_starred) {
        (false, false) => Text("Keep")
        (true, false) => "Cut"
        (false, true) => "Crop"
        (true, true) => "Both"
      }
    })
    .join(" ")
}

test "a trainee stars trees in the list on a phone, and they're locked at closing" with test_tabs {
  play(() => {
    (fran, ann, id) = class_of_one()
    cut(ann, id, [2])
    tab = ann.open_tab("/exercises/{id}/plan")
    tab.resize(360, 740)
    for number in [1, 2, 3, 4, 7, 4] { tab.click("Star tree {number}") }
    tab.click("Cut tree 3")
    tab.click("I've finished")
    tab.reload()
    expect choices_on(tab) == "Crop Crop Cut Keep Crop" and tab.is_visible("Marked as finished")
    expect tab.attribute("Star tree 1", "aria-pressed") == "true"
    expect tab.bounding_box("Star tree 1").width >= 44.0
      and not tab.overflows_horizontally(css("html"))

    (tag, box) = (tab.bounding_box(css(".tile:first-child .tag")), tab.bounding_box("Cut tree 1"))
    expect box.x > tag.x + tag.width and box.y < tag.y + tag.height  // They're side by side.

    fran.send(Server.stages.close(id))
    wait(2s)
    expect tab.is_disabled("Star tree 1") and tab.is_disabled("Star tree 4")
  })
}

test "the word by a box is Cut, whether its tree is starred, kept or cut" with test_tabs {
  play(() => {
    fran = forester()
    id = opened_sample(fran)
    tab = trainee("ann", fran, id).open_tab("/exercises/{id}/plan")
    tab.resize(each(360, 1280), 740)
    tab.click("Star tree 46")
    expect tab.texts(css(".tile:is(:nth-child(46), :nth-child(47))"))
      == ["46 Oak 55.5 cm · $406 · wildlife 2 Cut", "47 Birch 19.5 cm · $7 · wildlife 1 Cut"]
    expect not tab.is_checked("Cut tree 46") and not tab.is_checked("Cut tree 47")
    tab.click(css(".tile:nth-child(47) .box-label"))
    expect tab.is_checked("Cut tree 47") and tab.texts(css(".tile.cut .box-label")) == ["Cut"]
  })
}

test "stars wait on a phone with no signal, until they're saved or discarded" with test_tabs {
  set_time_limit(2m)
  play(() => {
    (_, ann, id) = class_in_sample()
    cut(ann, id, [2])
    tab = ann.open_tab("/exercises/{id}/plan")
    press_with_no_signal(tab, ["Star tree 5", "Star tree 2"])
    tab.reload()
    expect named_in_notice(tab) == ["Tree 2 would be a crop tree.", "Tree 5 would be a crop tree."]
    expect tab.is_disabled("I've finished") and tab.texts(css(".tile.crop .tag")) == ["2", "5"]
    if each(true, false) {
      tab.click("Discard")
      expect ticked_on(tab) == ["2"] and tab.count(css(".tile.crop")) == 0
      expect cut_by(ann, id) == [2] and starred_by(ann, id).is_empty()
    } else {
      tab.click("Save now")
      expect tab.texts(css(".tile.crop .tag")) == ["2", "5"] and tab.count(css(".tile.cut")) == 0
      expect cut_by(ann, id).is_empty() and starred_by(ann, id) == [2, 5]
    }

    expect tab.is_enabled("I've finished") and tab.count(css(".unsaved")) == 0
  })
}

test "a cut tree that's starred and unstarred with no signal is kept, with no star" with test_tabs {
  set_time_limit(2m)
  play(() => {
    (_, ann, id) = class_of_one()
    cut(ann, id, [2])
    star(ann, id, [1])
    tab = ann.open_tab("/exercises/{id}/plan")
    press_with_no_signal(tab, ["Star tree 2", "Star tree 2", "Star tree 1"])
    expect named_in_notice(tab) == ["Tree 1 would be kept, with no star.", "Tree 2 would be kept."]
    tab.click("Save now")
    expect cut_by(ann, id).is_empty() and starred_by(ann, id).is_empty()
  })
}

test "the last star or tick on a tree stands, whatever the network does to an earlier one"
    with test_tabs {
  set_time_limit(5m)
  play(() => {
    (_, ann, id) = class_of_one()
    cut(ann, id, [2])
    tab = ann.open_tab("/exercises/{id}/plan")
    tab.set_network(each(:lost_request(1), :lost_reply(1), :late_request(5s), :repeat(5s)))
    ends_starred = each(true, false)
    for verb in if ends_starred { ["Cut", "Star"] } else { ["Star", "Cut"] } {
      tab.click("{verb} tree 1")
    }

    wait(45s)
    expect starred_by(ann, id).has(1) == ends_starred and cut_by(ann, id).has(1) != ends_starred
    expect tab.is_checked("Cut tree 1") != ends_starred and tab.count(css(".unsaved")) == 0
  })
}

test "a reopened phone saves its star, though it was saved unheard and then undone" with test_tabs {
  play(() => {
    (_, ann, id) = class_of_one()
    cut(ann, id, [2])
    earlier = ann.open_tab("/exercises/{id}/plan")
    earlier.set_network(:lost_reply(1))
    earlier.click("Star tree 1")
    earlier.close()
    cut(ann, id, [1])
    ann.open_tab("/exercises/{id}/plan").click("Save now")
    wait(5s)
    expect starred_by(ann, id) == [1] and cut_by(ann, id) == [2]
  })
}

test "a forester's unsaved star holds up closing, and a trainee's is left out by it"
    with test_tabs {
  set_time_limit(2m)
  play(() => {
    (fran, ann, id) = class_of_one()
    cut(ann, id, [2])
    laptop = fran.open_tab("/exercises/{id}/plan", browser: "laptop")
    phone = ann.open_tab("/exercises/{id}/plan", browser: "phone")
    for tab in [laptop, phone] { press_with_no_signal(tab, ["Star tree 1"]) }
    laptop.click("Class")
    expect laptop.is_disabled("Close the exercise")
    press(laptop, ["Save now", "Close the exercise", "Close it"])
    wait(2s)
    expect starred_by(fran, id) == [1] and choices_on(phone) == "Keep Cut Keep Keep Keep"
    expect named_in_notice(phone) == ["Tree 1 would have been a crop tree."]
  })
}
