// Ticks and stars that wait on a device with no signal, and the notice that names them.
import test_tabs { css, wait }
import server/scenarios
import ./browsing { named_in_notice, press_with_no_signal, tick, ticked_on }
import ./classroom { class_in_sample, class_of_one, code_of, cut, cut_by, opened, star, starred_by }
import ./main { play }
import ./plans
import ./stages

with scenarios, test_tabs

test "ticks made with no signal outlast a reload, and are saved when there is one" {
  play(() => {
    (_, ann, id) = class_of_one()
    cut(ann, id, [1])
    tab = ann.open_tab("/exercises/{id}/plan")
    tab.set_network(:offline)
    tick(tab, [1, 2, 3, 4, 4])
    wait(2m)
    expect tab.is_visible("Meets every target") and cut_by(ann, id) == [1]

    tab.set_network(:ok)
    wait(30s)
    tab.reload()
    expect tab.is_visible("3 changes couldn't be saved. Try again when you have a signal.")
    expect tab.is_disabled("I've finished")
    tab.click("Save now")
    expect tab.is_enabled("I've finished")
    expect cut_by(ann, id) == [2, 3] and tab.count(css(".unsaved")) == 0
  })
}

test "stars wait on a phone with no signal, until they're saved or discarded" {
  set_time_limit(2m)
  play(() => {
    (_, ann, id) = class_in_sample()
    cut(ann, id, [2])
    tab = ann.open_tab("/exercises/{id}/plan")
    press_with_no_signal(tab, ["Star tree 5", "Star tree 2"])
    tab.reload()
    expect named_in_notice(tab) == ["Tree 2 would be a crop tree.", "Tree 5 would be a crop tree."]
    expect tab.is_disabled("I've finished") and tab.texts(css(".tile.crop .tag")) == ["2", "5"]
    if each(true, false) {
      tab.click("Discard")
      expect ticked_on(tab) == ["2"] and tab.count(css(".tile.crop")) == 0
      expect cut_by(ann, id) == [2] and starred_by(ann, id).is_empty()
    } else {
      tab.click("Save now")
      expect tab.texts(css(".tile.crop .tag")) == ["2", "5"] and tab.count(css(".tile.cut")) == 0
      expect cut_by(ann, id).is_empty() and starred_by(ann, id) == [2, 5]
    }

    expect tab.is_enabled("I've finished") and tab.count(css(".unsaved")) == 0
  })
}

test "a cut tree that's starred and unstarred with no signal is kept, with no star" {
  set_time_limit(2m)
  play(() => {
    (_, ann, id) = class_of_one()
    cut(ann, id, [2])
    star(ann, id, [1])
    tab = ann.open_tab("/exercises/{id}/plan")
    press_with_no_signal(tab, ["Star tree 2", "Star tree 2", "Star tree 1"])
    expect named_in_notice(tab) == ["Tree 1 would be kept, with no star.", "Tree 2 would be kept."]
    tab.click("Save now")
    expect cut_by(ann, id).is_empty() and starred_by(ann, id).is_empty()
  })
}

test "a tick that was taken back with no signal doesn't hide a later one" {
  play(() => {
    (_, ann, id) = class_of_one()
    phone = ann.open_tab("/exercises/{id}/plan")
    press_with_no_signal(phone, ["Cut tree 4", "Cut tree 4"])

    cut(ann, id, [4])
    wait(5s)
    expect phone.is_checked("Cut tree 4") and phone.count(css(".unsaved")) == 0
  })
}

test "after any outage, a device keeps the ticks that weren't saved, and no others" {
  set_time_limit(5m)
  play(() => {
    (_, ann, id) = class_of_one()
    phone = ann.open_tab("/exercises/{id}/plan")

    // The first tick may be saved without the page hearing of it. Any later ones are lost.
    phone.set_network(each(:offline, :late_reply(10m)))
    presses = each(1, 2, 3)
    for _ in 0..presses {
      phone.click("Cut tree 4")
      phone.set_network(:offline)
    }

    wait(2m)
    phone.set_network(:ok)
    if each(false, true) { phone.reload() }
    wait(1m)
    is_cut = presses % 2 == 1
    expect phone.is_checked("Cut tree 4") == is_cut
    is_saved = cut_by(ann, id).has(4) == is_cut
    expect phone.count(css(".unsaved")) == if is_saved { 0 } else { 1 }
    if not is_saved { phone.click("Save now") }
    expect cut_by(ann, id).has(4) == is_cut

    ann.send(Server.plans.set_cut(id, 4, not is_cut))
    wait(5s)
    expect phone.is_checked("Cut tree 4") != is_cut and phone.count(css(".unsaved")) == 0
  })
}

test "a tab in the background doesn't forget a tick that another is sending" {
  play(() => {
    (_, ann, id) = class_of_one()
    ann.open_tab("/exercises/{id}/plan").hide()
    tab = ann.open_tab("/exercises/{id}/plan")

    // The tick arrives late, and the signal has gone before it can be taken back.
    tab.set_network(:lost_request(100))
    tick(tab, [4, 4])
    wait(1s)
    cut(ann, id, [4])
    tab.set_network(:offline)
    wait(2m)
    tab.set_network(:ok)
    wait(1m)
    expect cut_by(ann, id) == [4] and not tab.is_checked("Cut tree 4")
    tab.click("Save now")
    expect cut_by(ann, id).is_empty()
  })
}

test "the notice names ten trees, and discarding leaves another exercise's ticks" {
  set_time_limit(5m)
  play(() => {
    (fran, ann, id) = class_in_sample()
    other_id = ann.send(Server.stages.join(code_of(fran, opened(fran))))
    other = ann.open_tab("/exercises/{other_id}/plan")
    tab = ann.open_tab("/exercises/{id}/plan")
    tab.set_network(:offline)
    (count, rest) = each((10, ""), (11, "And 1 more."), (12, "And 2 more."))
    for number in reverse 1..=count { tab.click("Cut tree {number}") }
    other.click("Cut tree 3")
    wait(45s)
    var lines = List.filled_by(10, i => Text("Tree {i + 1} would be cut."))
    if not rest.is_empty() { lines.push(rest) }
    expect named_in_notice(tab) == lines

    tab.click("Discard")
    expect ticked_on(tab).is_empty() and tab.count(css(".unsaved")) == 0
    tab.set_network(:ok)
    wait(15s)
    expect named_in_notice(other) == ["Tree 3 would be cut."]
    other.click("Save now")
    expect cut_by(ann, other_id) == [3] and cut_by(ann, id).is_empty()
  })
}

test "discarding leaves the ticks that the notice doesn't count" {
  set_time_limit(2m)
  play(() => {
    (_, ann, id) = class_of_one()
    tab = ann.open_tab("/exercises/{id}/plan")
    tab.set_network(:offline)
    cut(ann, id, [1])

    // The page hasn't heard that tree 1 is cut, so keeping it seems to need no saving.
    tick(tab, [1, 1, 2])
    wait(45s)
    tab.click("Cut tree 3")  // The page is still trying to send this one.
    expect named_in_notice(tab) == ["Tree 2 would be cut."]
    tab.click("Discard")
    expect ticked_on(tab) == ["3"]

    wait(45s)
    tab.set_network(:ok)
    wait(30s)
    expect named_in_notice(tab) == ["Tree 1 would be kept.", "Tree 3 would be cut."]
  })
}

test "an unsaved tick doesn't show in another exercise" {
  play(() => {
    (fran, ann, id) = class_of_one()
    other_id = ann.send(Server.stages.join(code_of(fran, opened(fran))))
    tab = ann.open_tab("/exercises/{id}/plan")
    press_with_no_signal(tab, ["Cut tree 1"])
    tab.visit("/exercises/{other_id}/plan")
    expect not tab.is_checked("Cut tree 1") and tab.count(css(".unsaved")) == 0
  })
}

test "a trainee who had no signal at closing is shown the plan that counted" {
  play(() => {
    (fran, ann, id) = class_of_one()
    tab = ann.open_tab("/exercises/{id}/plan")
    tab.set_network(:offline)
    tab.click("Cut tree 1")
    wait(2m)
    fran.send(Server.stages.close(id))
    tab.set_network(:ok)
    wait(1m)
    expect not tab.is_checked("Cut tree 1")
    expect tab.is_visible(
      "This plan leaves out 1 change that didn't reach the server before closing."
    )
  })
}

// Phones have this from earlier releases, so don't change it to suit the code.
const stored_marks = `[{"serial":11,"exercise_id":"ID","number":1,"is_cut":false,"is_crop":true},{"serial":12,"exercise_id":"ID","number":2,"is_cut":true,"is_crop":false},{"serial":13,"exercise_id":"ID","number":3,"is_cut":false,"is_crop":false}]`

test "marks that an earlier release left on a phone are named and saved" {
  play(() => {
    (_, ann, id) = class_of_one()
    cut(ann, id, [3])
    tab = ann.open_tab("/exercises/{id}/plan")
    tab.store(:unsent, "unsaved ticks", stored_marks.replace("ID", id))
    tab.reload()
    expect named_in_notice(tab)
      == ["Tree 1 would be a crop tree.", "Tree 2 would be cut.", "Tree 3 would be kept."]
    tab.click("Save now")
    expect starred_by(ann, id) == [1] and cut_by(ann, id) == [2]
  })
}
