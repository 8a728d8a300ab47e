// An unsaved tick or star only knows its tree by number, so that number mustn't change under it.
import test_tabs { BrowserTab, css }
import server/scenarios { TestClient, wait }
import ./classroom { cut_by, drafted, forester, star, starred_by }
import ./exercises
import ./main { play }
import ./trees

with scenarios, test_tabs

fn press_with_no_signal(tab: BrowserTab, controls: [Str]) {
  tab.set_network(:offline)
  for control in controls { tab.click(control) }
  wait(2m)
  tab.set_network(:ok)
  wait(30s)
}

fn edit_tree(tab: BrowserTab, number: Int) {
  tab.click("Change tree {number}")
  tab.click("Edit this tree")
}

fn renumber(tab: BrowserTab, number: Int, new_number: Int) {
  edit_tree(tab, number)
  tab.type("Number", "{new_number}")
  tab.click("Save")
}

const why = "Trees can't be renumbered or deleted while this device has unsaved ticks or stars."

test "Plot names an unsaved star, and holds up renumbering until it's saved or discarded" {
  set_time_limit(2m)
  play(() => {
    fran = forester()
    id = fran.send(Server.exercises.add_sample())
    tab = fran.open_tab("/exercises/{id}/plan")
    press_with_no_signal(tab, ["Star tree 5"])
    tab.click("Plot")
    expect tab.texts(css(".unsaved li")) == ["Tree 5 would be a crop tree."] and tab.is_visible(why)
    tab.click("Change tree 5")
    expect tab.is_disabled("Delete this tree")
    tab.click("Edit this tree")
    expect tab.is_disabled("Number") and tab.has_text(css("dialog"), why)
    tab.type("Wildlife points", "9")
    tab.click("Save")
    expect fran.send(Server.trees.list(id))[4].wildlife == 9

    answer = each("Save now", "Discard")
    tab.click(answer)
    expect not tab.is_visible(why)
    renumber(tab, 5, 105)
    renumber(tab, 4, 5)
    stand = fran.send(Server.trees.list(id))
    expect (stand[3].number, stand[3].species[..], stand[61].number) == (5, "Beech", 105)
    expect starred_by(fran, id) == if answer == "Save now" { [105] } else { [] }
  })
}
