// Finishing and closing wait for a device's unsaved marks. So does renumbering, which is in
// renumbering.tests.
import test_tabs { css, wait }
import server/scenarios
import ./browsing { choices_on, named_in_notice, press, press_with_no_signal, tick }
import ./classroom { class_of_one, cut, cut_by, drafted, forester, opened, starred_by }
import ./exercises
import ./main { play }
import ./plans

with scenarios, test_tabs

test "a trainee isn't marked as finished while a tick that they made first is lost" {
  play(() => {
    (_, ann, id) = class_of_one()
    tab = ann.open_tab("/exercises/{id}/plan")

    // The page gives up on each call after 30 seconds, so the signal returns in time for just one.
    tab.set_network(:offline)
    tab.click("Cut tree 4")
    wait(20s)
    tab.click("I've finished")
    wait(15s)
    tab.set_network(:ok)
    wait(30s)
    expect cut_by(ann, id).is_empty()
    expect not ann.send(Server.plans.mine(id)).is_finished

    tab.click("Save now")
    tab.click("I've finished")
    expect cut_by(ann, id) == [4] and ann.send(Server.plans.mine(id)).is_finished
  })
}

test "a forester is asked to save their own ticks before closing" {
  play(() => {
    (fran, _, id) = class_of_one()
    tab = fran.open_tab("/exercises/{id}/plan")
    cut(fran, id, [2, 3])
    press_with_no_signal(tab, ["Cut tree 4"])
    tab.click("Class")
    expect tab.is_disabled("Close the exercise")

    tab.click("Save now")
    tab.click("Close the exercise")
    tab.click("Close it")
    expect cut_by(fran, id) == [2, 3, 4] and fran.send(Server.exercises.one(id)).stage is :closed
  })
}

test "a forester who discards their unsaved ticks can close" {
  set_time_limit(2m)
  play(() => {
    (fran, _, id) = class_of_one()
    tab = fran.open_tab("/exercises/{id}/plan")
    cut(fran, id, [2, 3])
    press_with_no_signal(tab, ["Cut tree 4"])
    tab.click("Class")
    tab.click("Discard")
    tab.click("Close the exercise")
    tab.click("Close it")
    expect cut_by(fran, id) == [2, 3] and fran.send(Server.exercises.one(id)).stage is :closed
  })
}

test "a forester's unsaved star holds up closing, and a trainee's is left out by it" {
  set_time_limit(2m)
  play(() => {
    (fran, ann, id) = class_of_one()
    cut(ann, id, [2])
    laptop = fran.open_tab("/exercises/{id}/plan", browser: "laptop")
    phone = ann.open_tab("/exercises/{id}/plan", browser: "phone")
    for tab in [laptop, phone] { press_with_no_signal(tab, ["Star tree 1"]) }
    laptop.click("Class")
    expect laptop.is_disabled("Close the exercise")
    press(laptop, ["Save now", "Close the exercise", "Close it"])
    wait(2s)
    expect starred_by(fran, id) == [1] and choices_on(phone) == "Keep Cut Keep Keep Keep"
    expect named_in_notice(phone) == ["Tree 1 would have been a crop tree."]
  })
}

// ## Each control waits for something different

test "closing waits just while the forester's device shows a plan that isn't the saved one" {
  play(() => {
    fran = forester()
    id = opened(fran)
    (plan, class) = (fran.open_tab("/exercises/{id}/plan"), fran.open_tab("/exercises/{id}/class"))
    plan.set_network(:offline)
    tick(plan, [1])
    wait(1s)
    expect class.is_disabled("Close the exercise")
    tick(plan, [1])
    wait(1s)
    expect class.is_enabled("Close the exercise")
  })
}

test "renumbering waits for any mark on the device, even one that matches the saved plan" {
  set_time_limit(2m)
  play(() => {
    fran = forester()
    id = drafted(fran)
    (plan, plot) = (fran.open_tab("/exercises/{id}/plan"), fran.open_tab("/exercises/{id}/plot"))
    plan.set_network(:offline)
    tick(plan, [1, 1])
    wait(2m)
    why = "Trees can't be renumbered or deleted while this device has unsaved ticks or stars."
    expect plot.count(css(".unsaved")) == 0 and plot.is_visible(why)
    plan.set_network(:ok)
    wait(40s)
    expect not plot.is_visible(why)
  })
}

test "finishing only waits for a mark that the page has given up sending" {
  play(() => {
    (_, ann, id) = class_of_one()
    tab = ann.open_tab("/exercises/{id}/plan")
    tab.set_network(:offline)
    tick(tab, [1])
    wait(2s)
    expect tab.is_enabled("I've finished")
    wait(45s)
    expect tab.is_disabled("I've finished")
  })
}
