// A phone can't tell a mark that never arrived from one that was saved without its hearing, and
// then changed on another device. So the person chooses which stands.
import test_tabs { css, wait }
import server/scenarios { TestClient }
import ../share/tree { TreeNumber }
import ./browsing { named_in_notice, press, tick, ticked_on }
import ./classroom { class_in_sample, class_of_one, cut, cut_by, starred_by }
import ./main { play }
import ./plans
import ./stages

with scenarios, test_tabs

test "a trainee chooses between an old tick on their phone and a later one elsewhere" {
  set_time_limit(2m)
  play(() => {
    (_, ann, id) = class_in_sample()
    earlier = ann.open_tab("/exercises/{id}/plan", browser: "phone")
    earlier.set_network(:lost_reply(1))
    earlier.click("Cut tree 5")
    earlier.close()

    laptop = ann.open_tab("/exercises/{id}/plan", browser: "laptop")
    expect ticked_on(laptop) == ["5"]
    tick(laptop, [5, 8])

    phone = ann.open_tab("/exercises/{id}/plan", browser: "phone")
    expect named_in_notice(phone) == ["Tree 5 would be cut."]
    button = each("Discard", "Save now")
    meant: List<Int> = if button == "Discard" { [8] } else { [5, 8] }
    phone.click(button)
    expect ticked_on(phone) == meant.map(number => Text("{number}"))
    expect phone.count(css(".unsaved")) == 0
    phone.click("I've finished")
    expect cut_by(ann, id) == meant and ann.send(Server.plans.mine(id)).is_finished
    phone.reload()
    expect phone.count(css(".unsaved")) == 0
  })
}

type Fate = saved_unheard | never_arrived | never_made

// What became of a phone's tick on one tree, and whether another device then changed that tree.
data History { was_cut: Bool, tick: Fate, is_changed_later: Bool }

fn every_history() -> List<History> {
  var histories = List<History>()
  for tick in Fate.all {
    for was_cut in [false, true] {
      for is_changed_later in [false, true] {
        histories.push(History { was_cut, tick, is_changed_later })
      }
    }
  }

  histories
}

fn act_out(history: History, ann: TestClient, id: Str, number: TreeNumber) {
  if history.was_cut { cut(ann, id, [number]) }
  if history.tick is not :never_made {
    phone = ann.open_tab("/exercises/{id}/plan")

    // The page first cancels the call that it last left unanswered, which mustn't take the fault.
    phone.set_network(
      if history.tick is :never_arrived { :lost_request(1) } else { :lost_reply(1) },
      only: `"number":` + "{number},",
    )
    phone.click("Cut tree {number}")
    phone.close()
  }

  if history.is_changed_later {
    ann.send(Server.plans.set_cut(id, number, not cut_by(ann, id).has(number)))
  }
}

type Answer = save | discard | discard_with_no_signal | discard_after_closing

test "whatever became of its ticks, a phone names those in doubt and lets either plan stand" {
  set_time_limit(5m)
  play(() => {
    (fran, ann, id) = class_in_sample()
    histories = every_history()
    for i, history in reverse histories { act_out(history, ann, id, i + 1) }

    saved = ann.send(Server.plans.mine(id))
    var wanted = List<Int>(), doubts = List<(Int, Str)>()
    for i, history in histories {
      is_saved_cut = saved.cut.has(i + 1)
      is_cut = if history.tick is :never_made { is_saved_cut } else { not history.was_cut }
      if is_cut { wanted.push(i + 1) }
      if is_cut != is_saved_cut {
        doubts.push((i + 1, if is_cut { "cut" } else { "kept" }))
      }
    }

    expect doubts.size == 4
    answer = each(Answer.all)
    if answer is :discard_after_closing { fran.send(Server.stages.close(id)) }
    phone = ann.open_tab("/exercises/{id}/plan")
    would = if answer is :discard_after_closing { "would have been" } else { "would be" }
    expect named_in_notice(phone) == doubts.map(it => Text("Tree {it.0} {would} {it.1}."))

    if answer is :discard_with_no_signal { phone.set_network(:offline) }
    phone.click(if answer is :save { "Save now" } else { "Discard" })
    chosen = if answer is :save { wanted } else { saved.cut.keys().sorted() }
    expect ticked_on(phone) == chosen.map(number => Text("{number}"))
    expect phone.count(css(".unsaved")) == 0

    phone.set_network(:ok)
    wait(15s)
    phone.reload()
    expect phone.count(css(".unsaved")) == 0 and cut_by(ann, id) == chosen
    if answer is not :save { expect ann.send(Server.plans.mine(id)) == saved }
  })
}

// Each of these has the phone show its old tick again, apart from the last.
type Insisting = save | tick_afresh | tick_on_map | press_twice | save_then_take_back

test "a reopened phone saves what it shows, though its last call was saved unheard" {
  set_time_limit(5m)
  play(() => {
    (_, ann, id) = class_in_sample()
    was_cut = each(false, true)
    act_out(History { was_cut, tick: :saved_unheard, is_changed_later: true }, ann, id, 4)
    phone = ann.open_tab("/exercises/{id}/plan")
    insisting = each(Insisting.all)
    match insisting {
      :save => phone.click("Save now")
      :tick_afresh => press(phone, ["Discard", "Cut tree 4"])
      :tick_on_map => press(phone, ["Discard", "Map", "Cut tree 4"])
      :press_twice => press(phone, ["Cut tree 4", "Cut tree 4"])
      :save_then_take_back => {
        phone.set_network(:late_reply(1s))
        press(phone, ["Save now", "Cut tree 4"])
      }
    }

    wait(5s)
    is_cut = was_cut == (insisting is :save_then_take_back)
    expect phone.is_checked("Cut tree 4") == is_cut and cut_by(ann, id).has(4) == is_cut
    expect phone.count(css(".unsaved")) == 0
  })
}

test "a reopened phone saves its star, though it was saved unheard and then undone" {
  play(() => {
    (_, ann, id) = class_of_one()
    cut(ann, id, [2])
    earlier = ann.open_tab("/exercises/{id}/plan")
    earlier.set_network(:lost_reply(1))
    earlier.click("Star tree 1")
    earlier.close()
    cut(ann, id, [1])
    ann.open_tab("/exercises/{id}/plan").click("Save now")
    wait(5s)
    expect starred_by(ann, id) == [1] and cut_by(ann, id) == [2]
  })
}
