// What goes wrong on a day in the woods: a bad signal, and a server that crashes.
import test_tabs { BrowserTab, css }
import server/scenarios { TestClient, kill, start, wait }
import ../share/tree { TreeNumber }
import ./browsing { named_in_notice, press, press_with_no_signal, tick, ticked_on }
import ./classroom {
  class_in_sample, class_of_one, code_of, cut, cut_by, opened, refusal, too_late,
}
import ./exercises
import ./main { play }
import ./plans
import ./results
import ./stages
import ./account

with scenarios

test "the last tick on a tree stands, whatever the network does to an earlier one" with test_tabs {
  play(() => {
    (_, ann, id) = class_of_one()
    tab = ann.open_tab("/exercises/{id}/plan")
    tab.set_network(each(:lost_request(1), :lost_reply(1), :late_request(5s), :repeat(5s)))
    tick(tab, [1, 1, 2])
    wait(45s)
    expect cut_by(ann, id) == [2] and ticked_on(tab) == ["2"]
    expect tab.count(css(".unsaved")) == 0
  })
}

test "ticks made with no signal outlast a reload, and are saved when there is one" with test_tabs {
  play(() => {
    (_, ann, id) = class_of_one()
    cut(ann, id, [1])
    tab = ann.open_tab("/exercises/{id}/plan")
    tab.set_network(:offline)
    tick(tab, [1, 2, 3, 4, 4])
    wait(2m)
    expect tab.is_visible("Meets every target") and cut_by(ann, id) == [1]

    tab.set_network(:ok)
    wait(30s)
    tab.reload()
    expect tab.is_visible("3 changes couldn't be saved. Try again when you have a signal.")
    expect tab.is_disabled("I've finished")
    tab.click("Save now")
    expect tab.is_enabled("I've finished")
    expect cut_by(ann, id) == [2, 3] and tab.count(css(".unsaved")) == 0
  })
}

test "a trainee isn't marked as finished while a tick that they made first is lost" with test_tabs {
  play(() => {
    (_, ann, id) = class_of_one()
    tab = ann.open_tab("/exercises/{id}/plan")

    // The page gives up on each call after 30 seconds, so the signal returns in time for just one.
    tab.set_network(:offline)
    tab.click("Cut tree 4")
    wait(20s)
    tab.click("I've finished")
    wait(15s)
    tab.set_network(:ok)
    wait(30s)
    expect cut_by(ann, id).is_empty()
    expect not ann.send(Server.plans.mine(id)).is_finished

    tab.click("Save now")
    tab.click("I've finished")
    expect cut_by(ann, id) == [4] and ann.send(Server.plans.mine(id)).is_finished
  })
}

test "a forester is asked to save their own ticks before closing" with test_tabs {
  play(() => {
    (fran, _, id) = class_of_one()
    tab = fran.open_tab("/exercises/{id}/plan")
    cut(fran, id, [2, 3])
    press_with_no_signal(tab, ["Cut tree 4"])
    tab.click("Class")
    expect tab.is_disabled("Close the exercise")

    tab.click("Save now")
    tab.click("Close the exercise")
    tab.click("Close it")
    expect cut_by(fran, id) == [2, 3, 4] and fran.send(Server.exercises.one(id)).stage is :closed
  })
}

test "a tick that was taken back with no signal doesn't hide a later one" with test_tabs {
  play(() => {
    (_, ann, id) = class_of_one()
    phone = ann.open_tab("/exercises/{id}/plan")
    press_with_no_signal(phone, ["Cut tree 4", "Cut tree 4"])

    cut(ann, id, [4])
    wait(5s)
    expect phone.is_checked("Cut tree 4") and phone.count(css(".unsaved")) == 0
  })
}

test "after any outage, a device keeps the ticks that weren't saved, and no others" with test_tabs {
  set_time_limit(5m)
  play(() => {
    (_, ann, id) = class_of_one()
    phone = ann.open_tab("/exercises/{id}/plan")

    // The first tick may be saved without the page hearing of it. Any later ones are lost.
    phone.set_network(each(:offline, :late_reply(10m)))
    presses = each(1, 2, 3)
    for _ in 0..presses {
      phone.click("Cut tree 4")
      phone.set_network(:offline)
    }

    wait(2m)
    phone.set_network(:ok)
    if each(false, true) { phone.reload() }
    wait(1m)
    is_cut = presses % 2 == 1
    expect phone.is_checked("Cut tree 4") == is_cut
    is_saved = cut_by(ann, id).has(4) == is_cut
    expect phone.count(css(".unsaved")) == if is_saved { 0 } else { 1 }
    if not is_saved { phone.click("Save now") }
    expect cut_by(ann, id).has(4) == is_cut

    ann.send(Server.plans.set_cut(id, 4, not is_cut))
    wait(5s)
    expect phone.is_checked("Cut tree 4") != is_cut and phone.count(css(".unsaved")) == 0
  })
}

test "a tab in the background doesn't forget a tick that another is sending" with test_tabs {
  play(() => {
    (_, ann, id) = class_of_one()
    ann.open_tab("/exercises/{id}/plan").hide()
    tab = ann.open_tab("/exercises/{id}/plan")

    // The tick arrives late, and the signal has gone before it can be taken back.
    tab.set_network(:lost_request(100))
    tick(tab, [4, 4])
    wait(1s)
    cut(ann, id, [4])
    tab.set_network(:offline)
    wait(2m)
    tab.set_network(:ok)
    wait(1m)
    expect cut_by(ann, id) == [4] and not tab.is_checked("Cut tree 4")
    tab.click("Save now")
    expect cut_by(ann, id).is_empty()
  })
}

test "a trainee chooses between an old tick on their phone and a later one elsewhere"
    with test_tabs {
  set_time_limit(2m)
  play(() => {
    (_, ann, id) = class_in_sample()
    earlier = ann.open_tab("/exercises/{id}/plan", browser: "phone")
    earlier.set_network(:lost_reply(1))
    earlier.click("Cut tree 5")
    earlier.close()

    laptop = ann.open_tab("/exercises/{id}/plan", browser: "laptop")
    expect ticked_on(laptop) == ["5"]
    tick(laptop, [5, 8])

    phone = ann.open_tab("/exercises/{id}/plan", browser: "phone")
    expect named_in_notice(phone) == ["Tree 5 would be cut."]
    button = each("Discard", "Save now")
    meant: List<Int> = if button == "Discard" { [8] } else { [5, 8] }
    phone.click(button)
    expect ticked_on(phone) == meant.map(number => Text("{number}"))
    expect phone.count(css(".unsaved")) == 0
    phone.click("I've finished")
    expect cut_by(ann, id) == meant and ann.send(Server.plans.mine(id)).is_finished
    phone.reload()
    expect phone.count(css(".unsaved")) == 0
  })
}

type Fate = saved_unheard | never_arrived | never_made

// What became of a phone's tick on one tree, and whether another device then changed that tree.
data History { was_cut: Bool, tick: Fate, is_changed_later: Bool }

fn every_history() -> List<History> {
  var histories = List<History>()
  for tick in Fate.all {
    for was_cut in [false, true] {
      for is_changed_later in [false, true] {
        histories.push(History { was_cut, tick, is_changed_later })
      }
    }
  }

  histories
}

fn act_out(history: History, ann: TestClient, id: Str, number: TreeNumber) {
  if history.was_cut { cut(ann, id, [number]) }
  if history.tick is not :never_made {
    phone = ann.open_tab("/exercises/{id}/plan")

    // The page first cancels the call that it last left unanswered, which mustn't take the fault.
    phone.set_network(
      if history.tick is :never_arrived { :lost_request(1) } else { :lost_reply(1) },
      only: `"number":` + "{number},",
    )
    phone.click("Cut tree {number}")
    phone.close()
  }

  if history.is_changed_later {
    ann.send(Server.plans.set_cut(id, number, not cut_by(ann, id).has(number)))
  }
}

type Answer = save | discard | discard_with_no_signal | discard_after_closing

test "whatever became of its ticks, a phone names those in doubt and lets either plan stand"
    with test_tabs {
  set_time_limit(5m)
  play(() => {
    (fran, ann, id) = class_in_sample()
    histories = every_history()
    for i, history in reverse histories { act_out(history, ann, id, i + 1) }

    saved = ann.send(Server.plans.mine(id))
    var wanted = List<Int>(), doubts = List<(Int, Str)>()
    for i, history in histories {
      is_saved_cut = saved.cut.has(i + 1)
      is_cut = if history.tick is :never_made { is_saved_cut } else { not history.was_cut }
      if is_cut { wanted.push(i + 1) }
      if is_cut != is_saved_cut {
        doubts.push((i + 1, if is_cut { "cut" } else { "kept" }))
      }
    }

    expect doubts.size == 4
    answer = each(Answer.all)
    if answer is :discard_after_closing { fran.send(Server.stages.close(id)) }
    phone = ann.open_tab("/exercises/{id}/plan")
    would = if answer is :discard_after_closing { "would have been" } else { "would be" }
    expect named_in_notice(phone) == doubts.map(it => Text("Tree {it.0} {would} {it.1}."))

    if answer is :discard_with_no_signal { phone.set_network(:offline) }
    phone.click(if answer is :save { "Save now" } else { "Discard" })
    chosen = if answer is :save { wanted } else { saved.cut.keys().sorted() }
    expect ticked_on(phone) == chosen.map(number => Text("{number}"))
    expect phone.count(css(".unsaved")) == 0

    phone.set_network(:ok)
    wait(15s)
    phone.reload()
    expect phone.count(css(".unsaved")) == 0 and cut_by(ann, id) == chosen
    if answer is not :save { expect ann.send(Server.plans.mine(id)) == saved }
  })
}

// Each of these has the phone show its old tick again, apart from the last.
type Insisting = save | tick_afresh | tick_on_map | press_twice | save_then_take_back

test "a reopened phone saves what it shows, though its last call was saved unheard" with test_tabs {
  set_time_limit(5m)
  play(() => {
    (_, ann, id) = class_in_sample()
    was_cut = each(false, true)
    act_out(History { was_cut, tick: :saved_unheard, is_changed_later: true }, ann, id, 4)
    phone = ann.open_tab("/exercises/{id}/plan")
    insisting = each(Insisting.all)
    match insisting {
      :save => phone.click("Save now")
      :tick_afresh => press(phone, ["Discard", "Cut tree 4"])
      :tick_on_map => press(phone, ["Discard", "Map", "Cut tree 4"])
      :press_twice => press(phone, ["Cut tree 4", "Cut tree 4"])
      :save_then_take_back => {
        phone.set_network(:late_reply(1s))
        press(phone, ["Save now", "Cut tree 4"])
      }
    }

    wait(5s)
    is_cut = was_cut == (insisting is :save_then_take_back)
    expect phone.is_checked("Cut tree 4") == is_cut and cut_by(ann, id).has(4) == is_cut
    expect phone.count(css(".unsaved")) == 0
  })
}

test "the notice names ten trees, and discarding leaves another exercise's ticks" with test_tabs {
  set_time_limit(5m)
  play(() => {
    (fran, ann, id) = class_in_sample()
    other_id = ann.send(Server.stages.join(code_of(fran, opened(fran))))
    other = ann.open_tab("/exercises/{other_id}/plan")
    tab = ann.open_tab("/exercises/{id}/plan")
    tab.set_network(:offline)
    (count, rest) = each((10, ""), (11, "And 1 more."), (12, "And 2 more."))
    for number in reverse 1..=count { tab.click("Cut tree {number}") }
    other.click("Cut tree 3")
    wait(45s)
    var lines = List.filled_by(10, i => Text("Tree {i + 1} would be cut."))
    if not rest.is_empty() { lines.push(rest) }
    expect named_in_notice(tab) == lines

    tab.click("Discard")
    expect ticked_on(tab).is_empty() and tab.count(css(".unsaved")) == 0
    tab.set_network(:ok)
    wait(15s)
    expect named_in_notice(other) == ["Tree 3 would be cut."]
    other.click("Save now")
    expect cut_by(ann, other_id) == [3] and cut_by(ann, id).is_empty()
  })
}

test "discarding leaves the ticks that the notice doesn't count" with test_tabs {
  set_time_limit(2m)
  play(() => {
    (_, ann, id) = class_of_one()
    tab = ann.open_tab("/exercises/{id}/plan")
    tab.set_network(:offline)
    cut(ann, id, [1])

    // The page hasn't heard that tree 1 is cut, so keeping it seems to need no saving.
    tick(tab, [1, 1, 2])
    wait(45s)
    tab.click("Cut tree 3")  // The page is still trying to send this one.
    expect named_in_notice(tab) == ["Tree 2 would be cut."]
    tab.click("Discard")
    expect ticked_on(tab) == ["3"]

    wait(45s)
    tab.set_network(:ok)
    wait(30s)
    expect named_in_notice(tab) == ["Tree 1 would be kept.", "Tree 3 would be cut."]
  })
}

test "a forester who discards their unsaved ticks can close" with test_tabs {
  set_time_limit(2m)
  play(() => {
    (fran, _, id) = class_of_one()
    tab = fran.open_tab("/exercises/{id}/plan")
    cut(fran, id, [2, 3])
    press_with_no_signal(tab, ["Cut tree 4"])
    tab.click("Class")
    tab.click("Discard")
    tab.click("Close the exercise")
    tab.click("Close it")
    expect cut_by(fran, id) == [2, 3] and fran.send(Server.exercises.one(id)).stage is :closed
  })
}

// As "Save now" does if hundreds of ticks are waiting.
fn use_up_calls(user: TestClient) {
  for _ in 0..1_000 {
    if user.post_call(Server.account.my_name()).status() == 429 { return }
  }

  panic("an account's calls are limited")
}

test "ticks that go over an account's limit on calls wait, and are all saved" with test_tabs {
  play(() => {
    (_, ann, id) = class_of_one()
    tab = ann.open_tab("/exercises/{id}/plan")
    for number in [1, 2, 3, 4] {
      use_up_calls(ann)
      tab.click("Cut tree {number}")
    }

    wait(10s)
    expect cut_by(ann, id) == [1, 2, 3, 4] and tab.count(css(".unsaved")) == 0
  })
}

test "an unsaved tick doesn't show in another exercise" with test_tabs {
  play(() => {
    (fran, ann, id) = class_of_one()
    other_id = ann.send(Server.stages.join(code_of(fran, opened(fran))))
    tab = ann.open_tab("/exercises/{id}/plan")
    press_with_no_signal(tab, ["Cut tree 1"])
    tab.visit("/exercises/{other_id}/plan")
    expect not tab.is_checked("Cut tree 1") and tab.count(css(".unsaved")) == 0
  })
}

test "a trainee who had no signal at closing is shown the plan that counted" with test_tabs {
  play(() => {
    (fran, ann, id) = class_of_one()
    tab = ann.open_tab("/exercises/{id}/plan")
    tab.set_network(:offline)
    tab.click("Cut tree 1")
    wait(2m)
    fran.send(Server.stages.close(id))
    tab.set_network(:ok)
    wait(1m)
    expect not tab.is_checked("Cut tree 1")
    expect tab.is_visible(
      "This plan leaves out 1 change that didn't reach the server before closing."
    )
  })
}

test "a tick that closing overtakes is refused, and goes back" with test_tabs {
  play(() => {
    (fran, ann, id) = class_of_one()
    tab = ann.open_tab("/exercises/{id}/plan")
    tab.set_network(:late_request(1s))
    tab.click("Cut tree 1")
    fran.send(Server.stages.close(id))
    wait(3s)
    expect tab.has_text(css("body"), too_late) and not tab.is_checked("Cut tree 1")
  })
}

test "an exercise stays open for weeks, and stays closed after a restart" {
  play(() => {
    (fran, ann, id) = class_of_one()
    cut(ann, id, [2])
    wait(21 * 24h)
    cut(ann, id, [3])
    fran.send(Server.stages.close(id))
    kill()
    start([])
    expect cut_by(ann, id) == [2, 3]
    expect refusal(ann, Server.plans.set_cut(id, 1, true)) == too_late
  })
}

test "if the server crashes while closing, nobody can both see the results and revise" {
  play(() => {
    (fran, ann, id) = class_of_one()
    is_confirmed = simulate(() => not (fran.send(Server.stages.close(id)) fails _))
    sees_results = ann.post_call(Server.results.of_class(id)).status() == 200
    if is_confirmed { expect sees_results }
    if sees_results {
      expect refusal(ann, Server.plans.set_cut(id, 1, true)) == too_late
    }
  })
}
