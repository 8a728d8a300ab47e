// Comparing a trainee's plan with the forester's.
import calls { Edit }
import test_tabs { BrowserTab, css, role, wait }
import server/scenarios { TestClient }
import ../share/oak_bank
import ./classroom {
  cut, drafted, forester, mark_passing_plan, opened, opened_sample, star, trainee, trainee_id,
}
import ./exercises
import ./main { play }
import ./plans
import ./results
import ./stages
import ./trees

with scenarios, test_tabs

// Returns Fran, Cy and the id of their sample plot. Both plans pass.
fn cys_class() -> (TestClient, TestClient, Text) {
  fran = forester()
  id = opened_sample(fran)
  mark_passing_plan(fran, id)
  cy = trainee("cy", fran, id)
  cut(cy, id, [4, 8, 11, 13, 18, 24, 28, 31, 33, 49, 57, 62])
  star(cy, id, [5, 12, 17, 35])
  (fran, cy, id)
}

fn add_ann_bo_and_di(fran: TestClient, id: Str) {
  (ann, bo, _) = (trainee("ann", fran, id), trainee("bo", fran, id), trainee("di", fran, id))
  mark_passing_plan(ann, id)
  _ = ann.send(Server.plans.set_note(id, 4, Edit.of("", "Forked")))
  cut(bo, id, [4, 5, 24, 33, 57])
  star(bo, id, [34, 35])
}

// Each trainee in the forester's list, with what's under "Differences".
fn counts_on(tab: BrowserTab) -> Text {
  counts = tab.texts(css("tbody td:nth-child(7)"))
  names = tab.texts(css("tbody a"))
  List.filled_by(names.size, i => Text("{names[i]}={counts[i]}")).join(" ")
}

test "the list of trainees counts their differences, sorts by them, and follows the forester" {
  play(() => {
    (fran, _, id) = cys_class()
    add_ann_bo_and_di(fran, id)
    laptop = fran.open_tab("/exercises/{id}/class", browser: "laptop")
    expect counts_on(laptop) == "ann=0 bo=17 cy=5 di="
    laptop.click(role(:button, "Differences"))
    expect counts_on(laptop) == "ann=0 cy=5 bo=17 di="
    laptop.click(role(:button, "Differences"))
    expect counts_on(laptop) == "bo=17 cy=5 ann=0 di="

    fran.open_tab("/exercises/{id}/plan", browser: "phone").click("Cut tree 29")
    wait(2s)
    expect counts_on(laptop) == "bo=16 cy=4 ann=1 di="
  })
}

test "a trainee who finishes with nothing marked has a count, and one with just a note has none" {
  play(() => {
    fran = forester()
    id = opened(fran)
    cut(fran, id, [2, 3])
    trainee("ann", fran, id).send(Server.plans.finish(id, Set()))
    _ = trainee("bo", fran, id).send(Server.plans.set_note(id, 2, Edit.of("", "Forked")))
    expect counts_on(fran.open_tab("/exercises/{id}/class")) == "ann=2 bo="
  })
}

// ## A plan's Outcome

fn plan_of(name: Str, fran: TestClient, id: Str) -> BrowserTab {
  fran.open_tab("/exercises/{id}/plans/{trainee_id(name, fran, id)}")
}

fn said_on(tab: BrowserTab) -> List<Text> { tab.texts(css(".comparison > p")) }

fn rows_on(tab: BrowserTab) -> List<Text> { tab.texts(css(".comparison tbody tr")) }

fn numbers_on(tab: BrowserTab) -> Text { tab.texts(css(".comparison .tree-number")).join(" ") }

fn passes(tab: BrowserTab) -> Bool { tab.has_text(css(".outcome .summary"), "Meets every target") }

test "the forester sees where a plan differs from hers, and both still pass" {
  play(() => {
    (fran, _, id) = cys_class()
    tab = plan_of("cy", fran, id)
    expect tab.is_visible("Compared with the forester")
    expect said_on(tab) == ["Differs on 5 of 62 trees"]
    expect tab.texts(css(".comparison th"))
      == ["Tree", "Species", "Diameter", "This plan", "Forester"]
    expect rows_on(tab) == [
      "27 Oak 44.5 cm kept crop tree",
      "29 Norway spruce 27.5 cm kept cut",
      "33 Beech 30 cm cut kept",
      "35 Oak 53 cm crop tree kept",
      "57 Scots pine 32.5 cm cut kept",
    ]
    expect passes(tab)
    tab.click("My plan")
    expect passes(tab)
  })
}

test "a note makes no difference, and a plan that isn't started differs on all the forester's marks" {
  play(() => {
    (fran, _, id) = cys_class()
    add_ann_bo_and_di(fran, id)
    (anns, bos) = (plan_of("ann", fran, id), plan_of("bo", fran, id))
    expect anns.texts(css(".comparison")) == ["Compared with the forester Differs on no trees"]
    expect said_on(bos) == ["Differs on 17 of 62 trees"] and rows_on(bos).size == 17
    expect rows_on(bos).first() == "5 Oak 53 cm cut crop tree"
    expect said_on(plan_of("di", fran, id)) == ["Differs on 15 of 62 trees"]
  })
}

test "the comparison keeps up as either plan changes, even at the same time" {
  set_time_limit(2m)
  play(() => {
    (fran, cy, id) = cys_class()
    tab = plan_of("cy", fran, id)
    star(cy, id, [27])
    wait(2s)
    expect numbers_on(tab) == "29 33 35 57"
    cut(fran, id, [33])
    wait(2s)
    expect numbers_on(tab) == "29 35 57"

    (frans_phone, cys_phone) = (
      fran.open_tab("/exercises/{id}/plan", browser: "fran's"),
      cy.open_tab("/exercises/{id}/plan", browser: "cy's"),
    )
    for phone in [frans_phone, cys_phone] { phone.set_network(:late_request(3s)) }
    frans_phone.click("Cut tree 29")
    cys_phone.click("Cut tree 29")
    wait(10s)
    expect said_on(tab) == ["Differs on 3 of 62 trees"]
    expect rows_on(tab).first() == "29 Norway spruce 27.5 cm cut kept"
  })
}

test "a trainee has no comparison until closing, whatever the forester has marked" {
  play(() => {
    fran = forester()
    id = opened(fran)
    ann = trainee("ann", fran, id)
    cut(ann, id, [2])
    section: Text = if each(true, false) { "plan" } else { "plans/{trainee_id("ann", fran, id)}" }
    tab = ann.open_tab("/exercises/{id}/{section}")
    expect tab.is_visible("1 cut, 4 kept") and tab.count(css(".comparison")) == 0
    before = tab.screen()
    cut(fran, id, [3])
    wait(2s)
    expect tab.screen() == before

    fran.send(Server.stages.close(id))
    wait(2s)
    expect rows_on(tab) == ["2 Beech 40 cm cut kept", "3 Beech 30 cm kept cut"]
  })
}

test "after closing, a trainee reads the comparison on a phone, even if the signal has gone" {
  set_time_limit(2m)
  play(() => {
    (fran, cy, id) = cys_class()
    fran.send(Server.plans.set_cut(id, 29, false))
    fran.send(Server.stages.close(id))
    phone = cy.open_tab("/exercises/{id}/results")
    phone.resize(360, 740)
    phone.click("My plan")
    phone.set_network(each(:ok, :offline))
    phone.click("Outcome")
    expect said_on(phone) == ["Differs on 4 of 62 trees"] and numbers_on(phone) == "27 33 35 57"
    expect not phone.overflows_horizontally(css("dialog"))
  })
}

test "comparing changes no plan, verdict or result" {
  play(() => {
    (fran, cy, id) = cys_class()
    before = (fran.send(Server.plans.mine(id)), cy.send(Server.plans.mine(id)))
    expect said_on(plan_of("cy", fran, id)) == ["Differs on 5 of 62 trees"]
    fran.send(Server.stages.close(id))
    class_results = cy.send(Server.results.of_class(id))
    expect said_on(cy.open_tab("/exercises/{id}/plan")) == ["Differs on 5 of 62 trees"]
    expect (fran.send(Server.plans.mine(id)), cy.send(Server.plans.mine(id))) == before
    expect cy.send(Server.results.of_class(id)) == class_results
    expect class_results.plans.map(plan => plan.verdict) == [:meets_targets]
  })
}

test "the forester's plan has no comparison, whoever looks at it" {
  play(() => {
    (fran, cy, id) = cys_class()
    fran.send(Server.stages.close(id))
    address: Text = "/exercises/{id}/plans/{fran.send(Server.exercises.one(id)).forester_id}"
    for tab in [
      fran.open_tab("/exercises/{id}/plan"),
      fran.open_tab(address),
      cy.open_tab(address),
    ] {
      expect passes(tab) and tab.count(css(".comparison")) == 0
    }
  })
}

test "if the forester has only written a note, there's nothing to compare with" {
  play(() => {
    fran = forester()
    id = opened(fran)
    _ = fran.send(Server.plans.set_note(id, 2, Edit.of("", "Forked")))
    ann = trainee("ann", fran, id)
    cut(ann, id, [2, 3])
    fran.send(Server.stages.close(id))
    tab = ann.open_tab("/exercises/{id}/plan")
    expect tab.texts(css(".comparison"))
      == ["Compared with the forester The forester hasn't marked any trees"]
    expect passes(tab) and counts_on(fran.open_tab("/exercises/{id}/class")) == "ann="
  })
}

test "the differences are listed 25 to a page" {
  play(() => {
    fran = forester()
    id = opened_sample(fran)
    star(fran, id, [62])
    ann = trainee("ann", fran, id)
    for number in 1..=30 { cut(ann, id, [number]) }
    fran.send(Server.stages.close(id))
    tab = ann.open_tab("/exercises/{id}/plan")
    expect said_on(tab) == ["Differs on 31 of 62 trees"]
    expect numbers_on(tab) == List.filled_by(25, i => Text("{i + 1}")).join(" ")
    tab.click("Page 2")
    expect numbers_on(tab) == "26 27 28 29 30 62"
    expect rows_on(tab).last() == "62 Beech 50 cm kept crop tree"
  })
}

test "a tick that missed the closing isn't compared" {
  set_time_limit(2m)
  play(() => {
    fran = forester()
    id = opened(fran)
    cut(fran, id, [2])
    phone = trainee("ann", fran, id).open_tab("/exercises/{id}/plan")
    phone.set_network(:offline)
    phone.click("Cut tree 2")
    wait(2m)
    fran.send(Server.stages.close(id))
    phone.set_network(:ok)
    wait(30s)
    expect rows_on(phone) == ["2 Beech 40 cm kept cut"]
  })
}

test "both marks stay in sight beside the longest species, on a small laptop and on a phone" {
  play(() => {
    fran = forester()
    id = drafted(fran)
    fran.send(Server.trees.add(id, oak_bank.measured(9_999, "W".repeat(40), 998.5, 0, 0)))
    fran.send(Server.stages.open(id))
    star(fran, id, [7, 9_999])
    star(trainee("ann", fran, id), id, [1])
    tab = plan_of("ann", fran, id)
    for width in [960, 360] {
      tab.resize(width, 740)
      if width == 360 { tab.click("Outcome") }
      section = tab.bounding_box(css(".comparison"))
      cells = tab.bounding_boxes(css(".comparison td"))
      expect cells.size == 15 and section.x + section.width <= F64(width)
      expect cells.all(cell => cell.x + cell.width <= section.x + section.width + 1.0)
    }
  })
}
