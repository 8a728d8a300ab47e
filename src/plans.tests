import calls { Edit, Seen }
import test_tabs { css }
import server/scenarios { becomes_true, wait }
import ../share/oak_bank
import ../share/tree { Tree }
import ./account { joined }
import ./browsing { tick }
import ./classroom { code_of, cut, cut_by, drafted, forester, opened, refusal, too_late, trainee }
import ./main { play }
import ./stages
import ./trees
import ./exercises

with scenarios

test "a trainee ticks trees, unticks one, and finds them again" with test_tabs {
  play(() => {
    fran = forester()
    id = opened(fran)
    tab = trainee("ann", fran, id).open_tab("/exercises/{id}/plan")
    tick(tab, [1, 3, 7, 1])
    tab.reload()
    expect tab.texts(css(".tile label")) == [
      "1 Oak 50 cm · $500 · wildlife 4 Cut",
      "2 Beech 40 cm · $240 · wildlife 2 Cut",
      "3 Beech 30 cm · $99.50 · wildlife 1 Cut",
      "4 Birch 10 cm · $10.50 · wildlife 3 Cut",
      "7 Oak Protected 70 cm · $150 · wildlife 10 Cut",
    ]
    expect [1, 2, 3, 4, 7].filter(number => tab.is_checked("Cut tree {number}")) == [3, 7]

    tab.type("Order", "By value")
    expect tab.texts(css(".tile .tag")) == ["1", "2", "7", "3", "4"]
    tab.click("Cut only")
    expect tab.texts(css(".tile .tag")) == ["7", "3"]
    tab.type("Find a tree", "3")
    expect becomes_true(1s, () => tab.texts(css(".tile .tag")) == ["3"])
  })
}

test "each person has a plan of their own, which joining again doesn't clear" {
  play(() => {
    fran = forester()
    id = opened(fran)
    (ann, bo) = (trainee("ann", fran, id), trainee("bo", fran, id))
    cut(fran, id, [1])
    cut(ann, id, [2, 3, 2])
    for user in [copy fran, copy ann] { _ = user.send(Server.stages.join(code_of(fran, id))) }
    expect cut_by(fran, id) == [1] and cut_by(ann, id) == [2, 3] and cut_by(bo, id).is_empty()
    expect refusal(ann, Server.plans.set_cut(id, 5, true)) == "The plot has no tree 5."
    expect joined("mal").send(Server.plans.set_cut(id, 1, true)) fails e and e.kind is :not_found
  })
}

test "nobody revises a plan after closing, not even the forester" with test_tabs {
  play(() => {
    fran = forester()
    id = opened(fran)
    author = each(trainee("ann", fran, id), copy fran)
    cut(author, id, [2])
    fran.send(Server.stages.close(id))
    expect author.open_tab("/exercises/{id}/plan").is_disabled("Cut tree 2")
    expect refusal(author, Server.plans.set_cut(id, 2, false)) == too_late
    expect refusal(author, Server.plans.set_cut(id, 3, true)) == too_late
    expect refusal(author, Server.plans.finish(id, Set.of([2]))) == too_late
    expect refusal(author, Server.plans.resume(id)) == too_late
    expect refusal(author, Server.plans.set_note(id, 2, Edit.of("", "Forked"))) == too_late
    expect cut_by(author, id) == [2]
  })
}

test "a forester's marks follow a tree that's renumbered, and go with one that's deleted" {
  play(() => {
    fran = forester()
    (id, stand) = (drafted(fran), oak_bank.stand())
    cut(fran, id, [1, 2])
    for number in [1, 2] {
      _ = fran.send(Server.plans.set_note(id, number, Edit.of("", "Forked")))
    }

    _ = fran.send(Server.trees.update(id, 1, Edit.of(stand[0], Tree { ..stand[0], number: 9 })))
    fran.send(Server.trees.delete(id, Seen.of(stand[1])))
    expect cut_by(fran, id) == [9] and fran.send(Server.plans.mine(id)).notes.keys() == [9]
  })
}

test "a trainee writes a note on a tree, and then clears it" with test_tabs {
  play(() => {
    fran = forester()
    id = opened(fran)
    tab = trainee("ann", fran, id).open_tab("/exercises/{id}/plan")
    tab.click("Note on tree 2")
    expect tab.is_visible("Only you and fran can read this.")
    tab.type("Why would you cut it, or keep it?", "It shades the oak.")
    tab.click("Save")
    expect tab.texts(css(".tile:nth-child(2) .note")) == ["It shades the oak."]

    tab.click("Note on tree 2")
    tab.type("Why would you cut it, or keep it?", " ")
    tab.click("Save")
    expect tab.count(css(".note")) == 0
  })
}

test "a plan has room for 100 letters on each of 1,000 trees, and can be revised when it's full" {
  set_time_limit(5m)
  play(() => {
    fran = forester()
    id = fran.send(Server.exercises.add(oak_bank.details()))
    stand = List.filled_by(1_000, i => oak_bank.measured(i + 1, "Ash", 30, 20, 1))
    fran.send(Server.trees.add_all(id, stand))
    sentence: Note = "a".repeat(100)
    for tree in stand {
      _ = fran.send(Server.plans.set_note(id, tree.number, Edit.of("", sentence)))
      wait(20ms)
    }

    longer = Edit<Note>.of(sentence, "{sentence}.")
    expect refusal(fran, Server.plans.set_note(id, 1, longer)).starts_with("Your plan has no room")
    cut(fran, id, [1])
    _ = fran.send(Server.plans.set_note(id, 2, Edit.of(sentence, "")))
    expect fran.send(Server.plans.set_note(id, 1, longer)) == "{sentence}."
  })
}

test "a trainee who has finished can still revise, and can ask for more time" with test_tabs {
  play(() => {
    fran = forester()
    id = opened(fran)
    ann = trainee("ann", fran, id)
    tab = ann.open_tab("/exercises/{id}/plan")
    tab.click("I've finished")
    tab.click("Cut tree 1")
    tab.click("I need more time")
    expect cut_by(ann, id) == [1] and not ann.send(Server.plans.mine(id)).is_finished
  })
}
