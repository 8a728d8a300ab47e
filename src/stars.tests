// Starring crop trees, which is treated as ticking is.
import calls { Edit, Seen }
import test_tabs { css }
import server/scenarios { wait }
import ../share/tree { Tree }
import ./account { joined }
import ./browsing { choices_on }
import ./classroom {
  class_of_one, cut, cut_by, forester, opened, opened_sample, refusal, star, starred_by, too_late,
  trainee,
}
import ./exercises
import ./main { play }
import ./plans
import ./results
import ./roster
import ./stages
import ./trees

with scenarios

test "starring a cut tree unticks it, and ticking a crop tree takes its star away" {
  play(() => {
    (fran, ann, id) = class_of_one()
    cut(ann, id, [2, 3])
    star(ann, id, [1, 2, 7, 7])
    expect cut_by(ann, id) == [3] and starred_by(ann, id) == [1, 2, 7]
    cut(ann, id, [1])
    ann.send(Server.plans.set_cut(id, 7, false))
    expect cut_by(ann, id) == [1, 3] and starred_by(ann, id) == [2]
    expect starred_by(fran, id).is_empty()
    expect refusal(ann, Server.plans.star(id, 5)) == "The plot has no tree 5."
    expect joined("mal").send(Server.plans.star(id, 1)) fails e and e.kind is :not_found
  })
}

test "finishing is refused unless the saved stars are those on the screen" {
  play(() => {
    (_, ann, id) = class_of_one()
    star(ann, id, [1])
    for shown in [Set<Int>(), Set.of([2]), Set.of([1, 2])] {
      expect refusal(ann, Server.plans.finish(id, Set(), starred: shown))
        .starts_with("Your ticks and stars weren't all saved.")
    }

    ann.send(Server.plans.finish(id, Set(), starred: Set.of([1])))
    expect ann.send(Server.plans.mine(id)).is_finished
  })
}

test "a star starts a plan and makes it count, unless it's taken back before closing" {
  play(() => {
    fran = forester()
    id = opened(fran)
    (ann, bo) = (trainee("ann", fran, id), trainee("bo", fran, id))
    for member in [copy ann, copy bo] { star(member, id, [1]) }
    bo.send(Server.plans.set_cut(id, 1, false))
    expect fran.send(Server.roster.list(id)).sorted_by(it => it.name[..]).map(it => it.status)
      == [:unfinished, :not_started]

    fran.send(Server.stages.close(id))
    expect ann.send(Server.results.of_class(id)).plans.size == 1
    for member in [copy ann, copy fran] {
      expect refusal(member, Server.plans.star(id, 2)) == too_late
      expect refusal(member, Server.plans.set_cut(id, 1, false)) == too_late
    }
  })
}

test "stars follow a renumbered tree, go with a deleted one, and are only copied with the box on"
    with test_tabs {
  play(() => {
    fran = forester()
    id = fran.send(Server.exercises.add_sample())
    stand = fran.send(Server.trees.list(id))
    star(fran, id, [5, 12])
    _ = fran.send(Server.trees.update(id, 5, Edit.of(stand[4], Tree { ..stand[4], number: 105 })))
    fran.send(Server.trees.delete(id, Seen.of(stand[11])))
    expect starred_by(fran, id) == [105]

    tab = fran.open_tab("/exercises/{id}/class")
    tab.click("More")
    tab.click("Copy for another class")
    brings_plan = each(false, true)
    if brings_plan { tab.click("Bring my ticks, stars and notes") }
    tab.click("Copy")
    newest = copy fran.send(Server.exercises.list())[0].exercise
    expect newest.id != id and newest.targets.size == 7
    expect starred_by(fran, newest.id) == if brings_plan { [105] } else { [] }
  })
}

test "a trainee stars trees in the list on a phone, and they're locked at closing" with test_tabs {
  play(() => {
    (fran, ann, id) = class_of_one()
    cut(ann, id, [2])
    tab = ann.open_tab("/exercises/{id}/plan")
    tab.resize(360, 740)
    for number in [1, 2, 3, 4, 7, 4] { tab.click("Star tree {number}") }
    tab.click("Cut tree 3")
    tab.click("I've finished")
    tab.reload()
    expect choices_on(tab) == "Crop Crop Cut Keep Crop" and tab.is_visible("Marked as finished")
    expect tab.attribute("Star tree 1", "aria-pressed") == "true"
    expect tab.bounding_box("Star tree 1").width >= 44.0
      and not tab.overflows_horizontally(css("html"))

    (tag, box) = (tab.bounding_box(css(".tile:first-child .tag")), tab.bounding_box("Cut tree 1"))
    expect box.x > tag.x + tag.width and box.y < tag.y + tag.height  // They're side by side.

    fran.send(Server.stages.close(id))
    wait(2s)
    expect tab.is_disabled("Star tree 1") and tab.is_disabled("Star tree 4")
  })
}

test "the word by a box is Cut, whether its tree is starred, kept or cut" with test_tabs {
  play(() => {
    fran = forester()
    id = opened_sample(fran)
    tab = trainee("ann", fran, id).open_tab("/exercises/{id}/plan")
    tab.resize(each(360, 1280), 740)
    tab.click("Star tree 46")
    expect tab.texts(css(".tile:is(:nth-child(46), :nth-child(47))"))
      == ["46 Oak 55.5 cm · $406 · wildlife 2 Cut", "47 Birch 19.5 cm · $7 · wildlife 1 Cut"]
    expect not tab.is_checked("Cut tree 46") and not tab.is_checked("Cut tree 47")
    tab.click(css(".tile:nth-child(47) .box-label"))
    expect tab.is_checked("Cut tree 47") and tab.texts(css(".tile.cut .box-label")) == ["Cut"]
  })
}
