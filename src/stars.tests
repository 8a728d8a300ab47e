// Starring crop trees, which is treated as ticking is.
import calls { Edit, Seen }
import test_tabs
import server/scenarios
import ../share/tree { Tree }
import ./account { joined }
import ./classroom { cut, cut_by, forester, opened, refusal, star, starred_by, trainee }
import ./exercises
import ./main { play }
import ./plans
import ./results
import ./roster
import ./stages
import ./trees

with scenarios

test "starring a cut tree unticks it, and ticking a crop tree takes its star away" {
  play(() => {
    fran = forester()
    id = opened(fran)
    ann = trainee("ann", fran, id)
    cut(ann, id, [2, 3])
    star(ann, id, [1, 2, 7, 7])
    expect cut_by(ann, id) == [3] and starred_by(ann, id) == [1, 2, 7]
    cut(ann, id, [1])
    ann.send(Server.plans.set_cut(id, 7, false))
    expect cut_by(ann, id) == [1, 3] and starred_by(ann, id) == [2]
    expect starred_by(fran, id).is_empty()
    expect refusal(ann, Server.plans.star(id, 5)) == "The plot has no tree 5."
    expect joined("mal").send(Server.plans.star(id, 1)) fails e and e.kind is :not_found
  })
}

test "finishing is refused unless the saved stars are those on the screen" {
  play(() => {
    fran = forester()
    id = opened(fran)
    ann = trainee("ann", fran, id)
    star(ann, id, [1])
    for shown in [Set<Int>(), Set.of([2]), Set.of([1, 2])] {
      expect refusal(ann, Server.plans.finish(id, Set(), starred: shown))
        .starts_with("Your ticks and stars weren't all saved.")
    }

    ann.send(Server.plans.finish(id, Set(), starred: Set.of([1])))
    expect ann.send(Server.plans.mine(id)).is_finished
  })
}

test "a star starts a plan and makes it count, unless it's taken back before closing" {
  play(() => {
    fran = forester()
    id = opened(fran)
    (ann, bo) = (trainee("ann", fran, id), trainee("bo", fran, id))
    for member in [copy ann, copy bo] { star(member, id, [1]) }
    bo.send(Server.plans.set_cut(id, 1, false))
    expect fran.send(Server.roster.list(id)).sorted_by(it => it.name[..]).map(it => it.status)
      == [:unfinished, :not_started]

    fran.send(Server.stages.close(id))
    expect ann.send(Server.results.of_class(id)).plans.size == 1
    too_late = "This exercise has closed, so your plan can't be changed."
    for member in [copy ann, copy fran] {
      expect refusal(member, Server.plans.star(id, 2)) == too_late
      expect refusal(member, Server.plans.set_cut(id, 1, false)) == too_late
    }
  })
}

test "stars follow a renumbered tree, go with a deleted one, and are only copied with the box on"
    with test_tabs {
  play(() => {
    fran = forester()
    id = fran.send(Server.exercises.add_sample())
    stand = fran.send(Server.trees.list(id))
    star(fran, id, [5, 12])
    _ = fran.send(Server.trees.update(id, 5, Edit.of(stand[4], Tree { ..stand[4], number: 105 })))
    fran.send(Server.trees.delete(id, Seen.of(stand[11])))
    expect starred_by(fran, id) == [105]

    tab = fran.open_tab("/exercises/{id}/class")
    tab.click("More")
    tab.click("Copy for another class")
    brings_plan = each(false, true)
    if brings_plan { tab.click("Bring my ticks, stars and notes") }
    tab.click("Copy")
    newest = copy fran.send(Server.exercises.list())[0].exercise
    expect newest.id != id and newest.targets == fran.send(Server.exercises.one(id)).targets
    expect starred_by(fran, newest.id) == if brings_plan { [105] } else { [] }
  })
}
