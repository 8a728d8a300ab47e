// Comparing a trainee's plan with the forester's.
import calls { Edit }
import test_tabs { BrowserTab, css, role, wait }
import server/scenarios { TestClient }
import ./classroom { cut, forester, opened, opened_sample, star, trainee }
import ./main { play }
import ./plans

with scenarios, test_tabs

fn mark_as_fran_does(author: TestClient, id: Str) {
  cut(author, id, [4, 8, 11, 13, 18, 24, 28, 29, 31, 49, 62])
  star(author, id, [5, 12, 17, 27])
}

// Returns Fran, Cy and the id of their sample plot. Both plans pass.
fn cys_class() -> (TestClient, TestClient, Text) {
  fran = forester()
  id = opened_sample(fran)
  mark_as_fran_does(fran, id)
  cy = trainee("cy", fran, id)
  cut(cy, id, [4, 8, 11, 13, 18, 24, 28, 31, 33, 49, 57, 62])
  star(cy, id, [5, 12, 17, 35])
  (fran, cy, id)
}

fn add_ann_bo_and_di(fran: TestClient, id: Str) {
  (ann, bo, _) = (trainee("ann", fran, id), trainee("bo", fran, id), trainee("di", fran, id))
  mark_as_fran_does(ann, id)
  _ = ann.send(Server.plans.set_note(id, 4, Edit.of("", "Forked")))
  cut(bo, id, [4, 5, 24, 33, 57])
  star(bo, id, [34, 35])
}

// Each trainee in the forester's list, with what's under "Differences".
fn counts_on(tab: BrowserTab) -> Text {
  counts = tab.texts(css("tbody td:nth-child(7)"))
  names = tab.texts(css("tbody a"))
  List.filled_by(names.size, i => Text("{names[i]}={counts[i]}")).join(" ")
}

test "the list of trainees counts their differences, sorts by them, and follows the forester" {
  play(() => {
    (fran, _, id) = cys_class()
    add_ann_bo_and_di(fran, id)
    laptop = fran.open_tab("/exercises/{id}/class", browser: "laptop")
    expect counts_on(laptop) == "ann=0 bo=17 cy=5 di="
    laptop.click(role(:button, "Differences"))
    expect counts_on(laptop) == "ann=0 cy=5 bo=17 di="
    laptop.click(role(:button, "Differences"))
    expect counts_on(laptop) == "bo=17 cy=5 ann=0 di="

    fran.open_tab("/exercises/{id}/plan", browser: "phone").click("Cut tree 29")
    wait(2s)
    expect counts_on(laptop) == "bo=16 cy=4 ann=1 di="
  })
}

test "a trainee who finishes with nothing marked has a count, and one with just a note has none" {
  play(() => {
    fran = forester()
    id = opened(fran)
    cut(fran, id, [2, 3])
    trainee("ann", fran, id).send(Server.plans.finish(id, Set()))
    _ = trainee("bo", fran, id).send(Server.plans.set_note(id, 2, Edit.of("", "Forked")))
    expect counts_on(fran.open_tab("/exercises/{id}/class")) == "ann=2 bo="
  })
}
