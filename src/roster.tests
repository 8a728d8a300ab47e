import calls { Edit }
import test_tabs { css, in_row }
import server/scenarios { TestClient, wait }
import ./account { signed_in }
import ./classroom { code_of, cut, cut_by, forester, opened, refusal, trainee, trainee_id }
import ./main { play }
import ./people { invited }
import ./plans
import ./stages
import ./exercises

with scenarios

test "a forester follows the class, reads a plan, and is told who hasn't finished" with test_tabs {
  play(() => {
    fran = forester()
    id = opened(fran)
    tab = fran.open_tab("/exercises/{id}/class")
    expect tab.is_visible("Nobody has joined.")

    ann = trainee("ann", fran, id)
    _ = trainee("di", fran, id)
    cut(ann, id, [2, 3])
    cut(trainee("bo", fran, id), id, [1])
    cut(trainee("cy", fran, id), id, [7])
    ann.open_tab("/exercises/{id}/plan").click("I've finished")
    wait(2s)
    expect tab.texts(css("tbody tr")) == [
      "ann ann@example.com Finished 2 $339.50 17 Meets every target",
      "bo bo@example.com Unfinished 1 $500 16 Meets 2 of 3 targets",
      "cy cy@example.com Unfinished 1 $150 10 Fails: cuts a protected tree",
      "di di@example.com Not started 0 $0 20",
    ]

    tab.click("Close the exercise")
    expect tab.has_text(css("dialog"), "Finished so far: 1 of 4.")
    tab.click("Cancel")
    tab.click("bo")
    expect tab.is_visible("bo's plan") and tab.texts(css(".tile.cut .tag")) == ["1"]
    expect tab.is_disabled("Cut tree 1")
  })
}

test "a trainee who is removed loses their plan, and their code stops working" with test_tabs {
  play(() => {
    fran = forester()
    id = opened(fran)
    (mal, old_code) = (trainee("mal", fran, id), code_of(fran, id))
    tab = fran.open_tab("/exercises/{id}/class")
    tab.click("Remove mal")
    tab.click("Remove them")
    expect tab.is_visible("Nobody has joined.")
    expect mal.send(Server.plans.set_cut(id, 1, true)) fails e and e.kind is :not_found
    expect refusal(mal, Server.stages.join(old_code)).starts_with("No exercise has that code.")
  })
}

test "removing a trainee leaves their classmates' plans" with test_tabs {
  play(() => {
    fran = forester()
    id = opened(fran)
    (ann, _, cy) = (trainee("ann", fran, id), trainee("bo", fran, id), trainee("cy", fran, id))
    cut(ann, id, [1])
    cut(cy, id, [2])
    tab = fran.open_tab("/exercises/{id}/class")
    tab.click("Remove bo")
    tab.click("Remove them")
    expect tab.texts(css("tbody a")) == ["ann", "cy"]
    expect cut_by(ann, id) == [1] and cut_by(cy, id) == [2]
  })
}

// Returns a trainee called Sam, whose address begins with `mailbox`.
fn sam(mailbox: Str, fran: TestClient, id: Str) -> TestClient {
  newcomer = trainee(mailbox, fran, id)
  _ = newcomer.send(
    Server.account.set_name(Edit.of(newcomer.send(Server.account.my_name()), "Sam"))
  )
  newcomer
}

test "a forester tells two Sams apart by their addresses, and removes the second" with test_tabs {
  play(() => {
    fran = forester()
    id = opened(fran)
    (first, second) = (sam("sam.a", fran, id), sam("sam.b", fran, id))
    cut(first, id, [2, 3])
    tab = fran.open_tab("/exercises/{id}/class")
    expect tab.texts(css("tbody a")) == ["Sam", "Sam"]
    expect tab.texts(css("tbody .email")) == ["sam.a@example.com", "sam.b@example.com"]
    tab.click(in_row("sam.b@example.com", "Remove Sam"))
    expect tab.is_visible("Remove Sam (sam.b@example.com)?")

    // A new name moves his row while the question is open.
    if each(false, true) {
      _ = second.send(Server.account.set_name(Edit.of("Sam", "Al")))
      wait(2s)
    }

    tab.click("Remove them")
    expect tab.texts(css("tbody .email")) == ["sam.a@example.com"] and cut_by(first, id) == [2, 3]
    expect second.send(Server.exercises.list()).is_empty()
  })
}

test "a long address isn't cut off in the list, or in the question on a phone" with test_tabs {
  play(() => {
    fran = forester()
    id = opened(fran)
    cut(sam("s".repeat(60), fran, id), id, [7])
    tab = fran.open_tab("/exercises/{id}/class")
    expect tab.bounding_box(css("table")).width <= tab.bounding_box(css("main")).width
    tab.resize(360, 740)
    expect not tab.overflows_horizontally(css("html"))
    tab.click("Remove Sam")
    expect not tab.overflows_horizontally(css("dialog"))
  })
}

test "a forester who is demoted still sees their own class's addresses, even after closing" {
  play(() => {
    (fran, fran_id) = invited("fran", :forester)
    id = opened(fran)
    _ = trainee("ann", fran, id)
    signed_in("admin").send(Server.people.set_role(fran_id, :trainee))
    fran.send(Server.stages.close(id))
    expect fran.send(Server.roster.list(id)).map(it => it.email) == ["ann@example.com"]
  })
}

test "the list of trainees keeps its pages as the class shrinks" with test_tabs {
  set_time_limit(2m)
  play(() => {
    fran = forester()
    id = opened(fran)
    for number in 1..=26 { _ = trainee("t{number}", fran, id) }
    tab = fran.open_tab("/exercises/{id}/class")
    tab.type("Rows per page", "10")
    tab.click("Remove t1")
    tab.click("Remove them")
    tab.click("Page 3")
    expect tab.texts(css("tbody a")) == ["t22", "t23", "t24", "t25", "t26"]
  })
}

test "only the forester sees the class, and nobody is removed after closing" {
  play(() => {
    fran = forester()
    id = opened(fran)
    (ann, _) = (trainee("ann", fran, id), trainee("bo", fran, id))
    (bo_id, fran_id) = (trainee_id("bo", fran, id), fran.send(Server.exercises.one(id)).forester_id)
    not_yours = "Only this exercise's forester can do that."
    expect refusal(ann, Server.roster.remove(id, bo_id)) == not_yours
    expect refusal(fran, Server.roster.remove(id, fran_id))
      == "They aren't a trainee in this class."

    fran.send(Server.stages.close(id))
    expect refusal(ann, Server.roster.list(id)) == not_yours
    expect ann.send(Server.plans.by_author(id, bo_id)) fails e and e.kind is :not_found
    expect refusal(fran, Server.roster.remove(id, bo_id))
      == "This exercise has closed, so it can't be changed."
  })
}

test "a trainee sees the forester's plan once the exercise has closed" with test_tabs {
  play(() => {
    fran = forester()
    id = opened(fran)
    cut(fran, id, [2, 3])
    (ann, fran_id) = (trainee("ann", fran, id), fran.send(Server.exercises.one(id)).forester_id)
    tab = ann.open_tab("/exercises/{id}/plan")
    expect not tab.is_visible("Forester's plan")
    expect refusal(ann, Server.plans.by_author(id, fran_id))
      == "That plan doesn't exist, or isn't yours to see."

    fran.send(Server.stages.close(id))
    wait(2s)
    tab.click("Forester's plan")
    expect tab.texts(css(".tile.cut .tag")) == ["2", "3"]
  })
}
