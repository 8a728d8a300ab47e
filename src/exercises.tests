import test_tabs { BrowserTab, css }
import server/scenarios { TestClient, anonymous }
import ./account { joined, signed_in }
import ../share/oak_bank
import ./browsing { ticked_on }
import ./classroom {
  code_of, cut, cut_by, drafted, forester, opened, opened_sample, refusal, trainee,
}
import ./main { play }
import ./people { invited }
import ./plans
import ./stages
import ./trees

with scenarios

test "a forester starts an exercise, once its area makes sense" with test_tabs {
  play(() => {
    tab = forester().open_tab("/")
    tab.click("New exercise")
    tab.type("Title", "Oak Bank")
    tab.type("Measured in", "Inches and acres")
    tab.type("Area (ac)", "0")
    tab.click("Create")
    expect tab.is_visible("Enter an area from 0.01 to 100.")
    tab.type("Area (ac)", "1.25")
    tab.click("Create")
    expect tab.texts(css("hgroup")) == ["Oak Bank 0 trees on 1.25 ac · led by fran Draft"]
    tab.click("Practice Stand")
    expect tab.texts(css(".exercises li")) == ["Oak Bank Draft 0 trees on 1.25 ac · led by fran"]
  })
}

test "a trainee can't start an exercise, and nor can a visitor" with test_tabs {
  play(() => {
    ann = joined("ann")
    expect not ann.open_tab("/").is_visible("New exercise")
    expect ann.send(Server.exercises.add(oak_bank.details())) fails e and e.kind is :forbidden
    expect anonymous().send(Server.exercises.add(oak_bank.details())) fails e
      and e.kind is :signed_out
  })
}

test "a forester rewrites the brief, and then deletes the draft" with test_tabs {
  play(() => {
    fran = forester()
    tab = fran.open_tab("/exercises/{fran.send(Server.exercises.add(oak_bank.details()))}/plot")
    tab.click("More")
    tab.click("Edit the details")
    tab.type("Brief for the class", "Favor the beech.")
    tab.click("Save")
    expect tab.is_visible("Favor the beech.")

    tab.click("More")
    tab.click("Delete this draft")
    tab.click("Delete")
    expect tab.address() == "/" and fran.send(Server.exercises.list()).is_empty()
  })
}

test "neither another forester nor an admin can see or change an exercise" {
  play(() => {
    fran = forester()
    id = fran.send(Server.exercises.add(oak_bank.details()))
    seen = Seen.of(fran.send(Server.exercises.one(id)))
    renaming = Edit.of(oak_bank.details(), Details { ..oak_bank.details(), title: "Mine" })
    for other in [forester("gus"), signed_in("admin")] {
      expect other.send(Server.exercises.list()).is_empty()
      expect other.send(Server.exercises.one(id)) fails e and e.kind is :not_found
      expect other.send(Server.exercises.set_details(id, renaming)) fails e and e.kind is :not_found
      expect other.send(Server.exercises.delete(seen)) fails e and e.kind is :not_found
    }
  })
}

test "a forester loads the sample plot, which is ready to open" with test_tabs {
  play(() => {
    tab = forester().open_tab("/")
    tab.click("Try a sample plot")
    expect tab.is_visible("62 trees")
    tab.click("Class")
    expect tab.is_enabled("Open the exercise")
    expect joined("ann").send(Server.exercises.add_sample()) fails e and e.kind is :forbidden
  })
}

const bring_plan = "Bring my ticks, stars and notes"

fn start_copy(tab: BrowserTab) {
  tab.click("More")
  tab.click("Copy for another class")
}

test "a copy has the plot and the targets, with or without the plan, but not the class"
    with test_tabs {
  play(() => {
    fran = forester()
    id = opened(fran)
    ann = trainee("ann", fran, id)
    cut(fran, id, [2, 3])
    fran.send(Server.stages.close(id))
    tab = fran.open_tab("/exercises/{id}/results")
    start_copy(tab)
    brings_plan = each(false, true)
    if brings_plan { tab.click(bring_plan) }
    tab.click("Copy")
    expect tab.is_enabled("Open the exercise")

    [newest, original] =
      fran.send(Server.exercises.list()).map(it => it.exercise) else panic("there should be two")
    expect newest.details == oak_bank.details()
    expect newest.targets == oak_bank.targets() and newest.trainee_count == 0
    expect fran.send(Server.trees.list(newest.id)) == oak_bank.stand()
    expect cut_by(fran, newest.id) == if brings_plan { [2, 3] } else { [] }
    expect original.stage is :closed and ann.send(Server.exercises.list()).size == 1
    expect refusal(ann, Server.exercises.add_copy(id))
      == "Only this exercise's forester can do that."
  })
}

// Returns the id of an open sample plot, in which the forester has three ticks and a note.
fn marked_sample(fran: TestClient) -> Text {
  id = opened_sample(fran)
  cut(fran, id, [1, 2, 4])
  _ = fran.send(Server.plans.set_note(id, 2, Edit.of("", "Forked")))
  id
}

test "closing an exercise doesn't give away the forester's plan in its copy" {
  play(() => {
    fran = forester()
    id = marked_sample(fran)
    copy_id = fran.send(Server.exercises.add_copy(id))
    fran.send(Server.stages.open(copy_id))
    ann = trainee("ann", fran, id)
    _ = ann.send(Server.stages.join(code_of(fran, copy_id)))
    fran.send(Server.stages.close(id))

    expect ann.send(Server.plans.foresters(id)).cut == Set.of([1, 2, 4])
    hidden = fran.send(Server.plans.mine(copy_id))
    expect hidden.cut.is_empty() and hidden.notes.is_empty()
  })
}

test "a forester is asked each time whether to bring their ticks and notes" with test_tabs {
  play(() => {
    fran = forester()
    id = marked_sample(fran)
    original = fran.send(Server.plans.mine(id))
    tab = fran.open_tab("/exercises/{id}/class")
    start_copy(tab)
    expect tab.is_visible("Whichever class closes first will see them.")
    tab.click("Copy")
    newest = copy fran.send(Server.exercises.list())[0].exercise
    expect newest.stage is :draft and newest.tree_count == 62 and newest.targets.size == 7
    tab.click("My plan")
    expect tab.texts(css(".outcome .summary strong")) == ["0 cut, 62 kept"]
    expect tab.count(css(".note")) == 0

    tab.visit("/exercises/{id}/class")
    start_copy(tab)
    tab.click(bring_plan)
    tab.click("Copy")
    tab.click("My plan")
    expect not tab.address().contains(id) and ticked_on(tab) == ["1", "2", "4"]
    expect tab.texts(css(".tile:nth-child(2) .note")) == ["Forked"]

    start_copy(tab)
    expect not tab.is_checked(bring_plan)
    tab.click("Cancel")
    expect fran.send(Server.exercises.list()).size == 3
    expect fran.send(Server.plans.mine(id)) == original
  })
}

type Leaving = cancel | escape | reload | back | copy_then_back

// The page puts back what was entered in most forms, which here would give a plan away.
test "the box for bringing a plan starts off, however it was last left" with test_tabs {
  play(() => {
    fran = forester()
    _ = opened(fran)
    tab = fran.open_tab("/")
    tab.click("Oak Bank")
    start_copy(tab)
    tab.click(bring_plan)
    match each(Leaving.all) {
      :cancel => tab.click("Cancel")
      :escape => tab.press("escape")
      :reload => tab.reload()
      :back => {
        tab.back()
        tab.forward()
      }
      :copy_then_back => {
        tab.click("Copy")
        tab.back()
      }
    }

    start_copy(tab)
    expect not tab.is_checked(bring_plan)
  })
}

test "a forester who is demoted still runs their exercise, but can't start another" {
  play(() => {
    (fran, fran_id) = invited("fran", :forester)
    id = drafted(fran)
    signed_in("admin").send(Server.people.set_role(fran_id, :trainee))
    fran.send(Server.stages.open(id))
    fran.send(Server.stages.close(id))
    expect fran.send(Server.exercises.add(oak_bank.details())) fails e and e.kind is :forbidden
    expect fran.send(Server.exercises.add_copy(id)) fails e and e.kind is :forbidden
  })
}

test "changing the units or the currency converts no number" {
  play(() => {
    fran = forester()
    (id, imperial) = (drafted(fran), Details { ..oak_bank.details(), units: :us, currency: :gbp })
    _ = fran.send(Server.exercises.set_details(id, Edit.of(oak_bank.details(), imperial)))
    exercise = fran.send(Server.exercises.one(id))
    expect exercise.details == imperial and exercise.targets == oak_bank.targets()
    expect fran.send(Server.trees.list(id)) == oak_bank.stand()
  })
}
