// Calls that are lost, late or over the limit, and a server that crashes. The unsaved_*.tests files
// have the marks that a page has given up sending.
import test_tabs { css }
import server/scenarios { TestClient, kill, start, wait }
import ./browsing { tick, ticked_on }
import ./classroom { class_of_one, cut, cut_by, refusal, starred_by, too_late }
import ./main { play }
import ./plans
import ./results
import ./stages
import ./account

with scenarios

test "the last tick on a tree stands, whatever the network does to an earlier one" with test_tabs {
  play(() => {
    (_, ann, id) = class_of_one()
    tab = ann.open_tab("/exercises/{id}/plan")
    tab.set_network(each(:lost_request(1), :lost_reply(1), :late_request(5s), :repeat(5s)))
    tick(tab, [1, 1, 2])
    wait(45s)
    expect cut_by(ann, id) == [2] and ticked_on(tab) == ["2"]
    expect tab.count(css(".unsaved")) == 0
  })
}

test "the last star or tick on a tree stands, whatever the network does to an earlier one"
    with test_tabs {
  set_time_limit(5m)
  play(() => {
    (_, ann, id) = class_of_one()
    cut(ann, id, [2])
    tab = ann.open_tab("/exercises/{id}/plan")
    tab.set_network(each(:lost_request(1), :lost_reply(1), :late_request(5s), :repeat(5s)))
    ends_starred = each(true, false)
    for verb in if ends_starred { ["Cut", "Star"] } else { ["Star", "Cut"] } {
      tab.click("{verb} tree 1")
    }

    wait(45s)
    expect starred_by(ann, id).has(1) == ends_starred and cut_by(ann, id).has(1) != ends_starred
    expect tab.is_checked("Cut tree 1") != ends_starred and tab.count(css(".unsaved")) == 0
  })
}

// As "Save now" does if hundreds of ticks are waiting.
fn use_up_calls(user: TestClient) {
  for _ in 0..1_000 {
    if user.post_call(Server.account.my_name()).status() == 429 { return }
  }

  panic("an account's calls are limited")
}

test "ticks that go over an account's limit on calls wait, and are all saved" with test_tabs {
  play(() => {
    (_, ann, id) = class_of_one()
    tab = ann.open_tab("/exercises/{id}/plan")
    for number in [1, 2, 3, 4] {
      use_up_calls(ann)
      tab.click("Cut tree {number}")
    }

    wait(10s)
    expect cut_by(ann, id) == [1, 2, 3, 4] and tab.count(css(".unsaved")) == 0
  })
}

test "a tick that closing overtakes is refused, and goes back" with test_tabs {
  play(() => {
    (fran, ann, id) = class_of_one()
    tab = ann.open_tab("/exercises/{id}/plan")
    tab.set_network(:late_request(1s))
    tab.click("Cut tree 1")
    fran.send(Server.stages.close(id))
    wait(3s)
    expect tab.has_text(css("body"), too_late) and not tab.is_checked("Cut tree 1")
  })
}

test "an exercise stays open for weeks, and stays closed after a restart" {
  play(() => {
    (fran, ann, id) = class_of_one()
    cut(ann, id, [2])
    wait(21 * 24h)
    cut(ann, id, [3])
    fran.send(Server.stages.close(id))
    kill()
    start([])
    expect cut_by(ann, id) == [2, 3]
    expect refusal(ann, Server.plans.set_cut(id, 1, true)) == too_late
  })
}

test "if the server crashes while closing, nobody can both see the results and revise" {
  play(() => {
    (fran, ann, id) = class_of_one()
    is_confirmed = simulate(() => not (fran.send(Server.stages.close(id)) fails _))
    sees_results = ann.post_call(Server.results.of_class(id)).status() == 200
    if is_confirmed { expect sees_results }
    if sees_results {
      expect refusal(ann, Server.plans.set_cut(id, 1, true)) == too_late
    }
  })
}
