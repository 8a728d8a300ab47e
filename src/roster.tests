import test_tabs { css }
import server/scenarios { wait }
import ./classroom { code_of, cut, cut_by, forester, opened, refusal, trainee, trainee_id }
import ./main { play }
import ./plans
import ./stages
import ./exercises

with scenarios

test "a forester follows the class, reads a plan, and is told who hasn't finished" with test_tabs {
  play(() => {
    fran = forester()
    id = opened(fran)
    tab = fran.open_tab("/exercises/{id}/class")
    expect tab.is_visible("Nobody has joined.")

    ann = trainee("ann", fran, id)
    _ = trainee("di", fran, id)
    cut(ann, id, [2, 3])
    cut(trainee("bo", fran, id), id, [1])
    cut(trainee("cy", fran, id), id, [7])
    ann.open_tab("/exercises/{id}/plan").click("I've finished")
    wait(2s)
    expect tab.texts(css("tbody tr")) == [
      "ann Finished 2 $339.50 17 Meets every target",
      "bo Unfinished 1 $500 16 Meets 2 of 3 targets",
      "cy Unfinished 1 $150 10 Fails: cuts a protected tree",
      "di Not started 0 $0 20",
    ]

    tab.click("Close the exercise")
    expect tab.has_text(css("dialog"), "Finished so far: 1 of 4.")
    tab.click("Cancel")
    tab.click("bo")
    expect tab.is_visible("bo's plan") and tab.texts(css(".tile.cut .tag")) == ["1"]
    expect tab.is_disabled("Cut tree 1")
  })
}

test "a trainee who is removed loses their plan, and their code stops working" with test_tabs {
  play(() => {
    fran = forester()
    id = opened(fran)
    (mal, old_code) = (trainee("mal", fran, id), code_of(fran, id))
    tab = fran.open_tab("/exercises/{id}/class")
    tab.click("Remove mal")
    tab.click("Remove them")
    expect tab.is_visible("Nobody has joined.")
    expect mal.send(Server.plans.set_cut(id, 1, true)) fails e and e.kind is :not_found
    expect refusal(mal, Server.stages.join(old_code)).starts_with("No exercise has that code.")
  })
}

test "removing a trainee leaves their classmates' plans" with test_tabs {
  play(() => {
    fran = forester()
    id = opened(fran)
    (ann, _, cy) = (trainee("ann", fran, id), trainee("bo", fran, id), trainee("cy", fran, id))
    cut(ann, id, [1])
    cut(cy, id, [2])
    tab = fran.open_tab("/exercises/{id}/class")
    tab.click("Remove bo")
    tab.click("Remove them")
    expect tab.texts(css("tbody a")) == ["ann", "cy"]
    expect cut_by(ann, id) == [1] and cut_by(cy, id) == [2]
  })
}

test "the list of trainees keeps its pages as the class shrinks" with test_tabs {
  set_time_limit(2m)
  play(() => {
    fran = forester()
    id = opened(fran)
    for number in 1..=26 { _ = trainee("t{number}", fran, id) }
    tab = fran.open_tab("/exercises/{id}/class")
    tab.type("Rows per page", "10")
    tab.click("Remove t1")
    tab.click("Remove them")
    tab.click("Page 3")
    expect tab.texts(css("tbody a")) == ["t22", "t23", "t24", "t25", "t26"]
  })
}

test "only the forester sees the class, and nobody is removed after closing" {
  play(() => {
    fran = forester()
    id = opened(fran)
    (ann, _) = (trainee("ann", fran, id), trainee("bo", fran, id))
    (bo_id, fran_id) = (trainee_id("bo", fran, id), fran.send(Server.exercises.one(id)).forester_id)
    not_yours = "Only this exercise's forester can do that."
    expect refusal(ann, Server.roster.remove(id, bo_id)) == not_yours
    expect refusal(fran, Server.roster.remove(id, fran_id))
      == "They aren't a trainee in this class."

    fran.send(Server.stages.close(id))
    expect refusal(ann, Server.roster.list(id)) == not_yours
    expect ann.send(Server.plans.by_author(id, bo_id)) fails e and e.kind is :not_found
    expect refusal(fran, Server.roster.remove(id, bo_id))
      == "This exercise has closed, so it can't be changed."
  })
}

test "a trainee sees the forester's plan once the exercise has closed" with test_tabs {
  play(() => {
    fran = forester()
    id = opened(fran)
    cut(fran, id, [2, 3])
    (ann, fran_id) = (trainee("ann", fran, id), fran.send(Server.exercises.one(id)).forester_id)
    tab = ann.open_tab("/exercises/{id}/plan")
    expect not tab.is_visible("Forester's plan")
    expect refusal(ann, Server.plans.by_author(id, fran_id))
      == "That plan doesn't exist, or isn't yours to see."

    fran.send(Server.stages.close(id))
    wait(2s)
    tab.click("Forester's plan")
    expect tab.texts(css(".tile.cut .tag")) == ["2", "3"]
  })
}
