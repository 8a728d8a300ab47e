import calls { Edit, Seen }
import test_tabs { css }
import server/scenarios { TestClient, becomes_true, wait }
import ../share/oak_bank
import ./account { joined, signed_in }
import ./classroom { code_of, cut, cut_by, drafted, forester, opened, refusal, trainee }
import ./main { play }
import ./people { invited }
import ./exercises
import ./trees
import ./targets
import ./plans

with scenarios

test "an exercise can't open without trees and a target that's within reach" {
  play(() => {
    fran = forester()
    id = fran.send(Server.exercises.add(oak_bank.details()))
    expect refusal(fran, Server.stages.open(id)) == "Add the plot's trees first."
    fran.send(Server.trees.add_all(id, oak_bank.stand()))
    expect refusal(fran, Server.stages.open(id)) == "Set at least one target first."
    fran.send(Server.targets.set(id, :earn(900)))
    expect refusal(fran, Server.stages.open(id)).starts_with("One of the targets is out of")
    expect refusal(fran, Server.stages.close(id)) == "This exercise isn't open yet."
  })
}

test "opening keeps the plan that the forester made in the draft" {
  play(() => {
    fran = forester()
    id = drafted(fran)
    cut(fran, id, [1, 2, 4])
    _ = fran.send(Server.plans.set_note(id, 2, Edit.of("", "Forked")))
    fran.send(Server.stages.open(id))
    expect cut_by(fran, id) == [1, 2, 4]
    expect fran.send(Server.plans.mine(id)).notes.get(2) == "Forked"
  })
}

test "the code lets a trainee in, until the exercise closes" {
  play(() => {
    (fran, ann, bo) = (forester(), joined("ann"), joined("bo"))
    id = opened(fran)
    code = code_of(fran, id)
    expect refusal(ann, Server.stages.join(""))
      == "No exercise has that code. Check it with your forester."
    expect ann.send(Server.trees.list(id)) fails e and e.kind is :not_found
    expect ann.send(Server.stages.join(code.lower_ascii())) == id
    expect ann.send(Server.trees.list(id)) == oak_bank.stand()
    expect ann.send(Server.exercises.one(id)).code is none

    fran.send(Server.stages.close(id))
    expect refusal(bo, Server.stages.join(code)) == "That exercise has already closed."
    expect ann.send(Server.stages.join(code)) == id
  })
}

test "an exercise goes back to being a draft only while it has no trainees" {
  play(() => {
    fran = forester()
    id = opened(fran)
    old_code = code_of(fran, id)
    fran.send(Server.stages.return_to_draft(id))
    expect refusal(joined("bo"), Server.stages.join(old_code))
      .starts_with("No exercise has that code.")

    fran.send(Server.stages.open(id))
    _ = trainee("ann", fran, id)
    expect refusal(fran, Server.stages.return_to_draft(id))
      == "A trainee has joined, so this can't go back to being a draft."
  })
}

// Tries every way of changing a draft, and returns the reasons that were given, each once.
fn refusals_to_prepare(user: TestClient, id: Str) -> List<Text> {
  (oak, yew) = (copy oak_bank.stand()[0], oak_bank.measured(9, "Yew", 20, 0, 5))
  Set.of([
    refusal(
      user,
      Server.exercises.set_details(id, Edit.of(oak_bank.details(), oak_bank.details())),
    ),
    refusal(user, Server.exercises.delete(Seen.of(user.send(Server.exercises.one(id))))),
    refusal(user, Server.trees.add(id, yew)),
    refusal(user, Server.trees.add_all(id, [yew])),
    refusal(user, Server.trees.update(id, 1, Edit.of(oak, yew))),
    refusal(user, Server.trees.delete(id, Seen.of(oak))),
    refusal(user, Server.targets.set(id, :earn(1))),
    refusal(user, Server.targets.remove(id, Seen.of(oak_bank.targets()[0]))),
    refusal(user, Server.stages.open(id)),
  ]).keys()
}

test "the plot and the targets are fixed on opening, and a closed exercise never reopens" {
  play(() => {
    fran = forester()
    id = opened(fran)
    expect refusals_to_prepare(fran, id)
      == ["This exercise is already open, so its plot and targets are fixed."]

    fran.send(Server.stages.close(id))
    has_closed = "This exercise has closed, so it can't be changed."
    expect refusals_to_prepare(fran, id) == [has_closed]
    expect refusal(fran, Server.stages.return_to_draft(id)) == has_closed
  })
}

test "a trainee can't change an exercise or close it, even if they're a forester elsewhere" {
  play(() => {
    (fran, gus) = (forester(), forester("gus"))
    id = opened(fran)
    _ = gus.send(Server.stages.join(code_of(fran, id)))
    not_yours = "Only this exercise's forester can do that."
    expect refusals_to_prepare(gus, id) == [not_yours]
    expect refusal(gus, Server.stages.close(id)) == not_yours
    expect refusal(gus, Server.stages.return_to_draft(id)) == not_yours
  })
}

test "a disabled forester's exercise stays open until they're enabled, and close it" {
  play(() => {
    ((fran, fran_id), admin) = (invited("fran", :forester), signed_in("admin"))
    id = opened(fran)
    admin.send(Server.people.set_disabled(fran_id, true))
    expect fran.send(Server.stages.close(id)) fails e and e.kind is :signed_out
    expect admin.send(Server.stages.close(id)) fails e and e.kind is :not_found

    admin.send(Server.people.set_disabled(fran_id, false))
    returned = signed_in("fran")
    returned.send(Server.stages.close(id))
    expect returned.send(Server.exercises.one(id)).stage is :closed
  })
}

test "a forester opens an exercise, a trainee joins it, and both see it close" with test_tabs {
  play(() => {
    fran = forester()
    laptop = fran.open_tab("/exercises/{drafted(fran)}/class")
    laptop.click("Open the exercise")
    laptop.click("Back to draft")
    laptop.click("Open the exercise")
    laptop.click("Copy the code")
    code = copy laptop.texts(css(".code"))[0]
    expect laptop.copied() == code

    phone = joined("ann").open_tab("/")
    phone.type("Class code", "AAAA-AAAA")
    phone.click("Join")
    expect phone.is_visible("No exercise has that code. Check it with your forester.")
    phone.type("Class code", code)
    phone.click("Join")
    expect phone.texts(css("h1")) == ["Oak Bank"] and phone.is_visible("Open")
    expect laptop.is_visible("Class") and not phone.is_visible("Class")

    wait(2s)
    expect not laptop.is_visible("Back to draft")
    laptop.click("Close the exercise")
    laptop.click("Close it")
    expect becomes_true(2s, () => phone.is_visible("Closed Mar 1, 2027"))
  })
}

test "a forester is reminded to mark a plan of their own" with test_tabs {
  play(() => {
    fran = forester()
    id = drafted(fran)
    tab = fran.open_tab("/exercises/{id}/class")
    expect tab.texts(css(".preparations .badge")) == ["Done", "Done", "To do"]
    tab.click("Open the exercise")
    reminder = "Your own plan doesn't pass yet. The class will see it after closing."
    expect tab.is_visible(reminder)
    cut(fran, id, [2, 3])
    expect becomes_true(2s, () => not tab.is_visible(reminder))
  })
}

test "the controls that change a draft go when it opens" with test_tabs {
  play(() => {
    fran = forester()
    id = drafted(fran)
    (section, control) =
      each(("plot", "Import"), ("plot", "Change tree 1"), ("targets", "Set target"))
    tab = fran.open_tab("/exercises/{id}/{section}")
    expect tab.is_visible(control)
    fran.send(Server.stages.open(id))
    expect becomes_true(2s, () => not tab.is_visible(control))
  })
}
