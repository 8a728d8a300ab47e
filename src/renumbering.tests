// An unsaved tick or star only knows its tree by number, so that number mustn't change under it.
import test_tabs { BrowserTab, css }
import server/scenarios { TestClient, wait }
import ./browsing { named_in_notice, press, press_with_no_signal }
import ./classroom { cut_by, drafted, forester, star, starred_by }
import ./exercises
import ./main { play }
import ./trees

with scenarios, test_tabs

fn edit_tree(tab: BrowserTab, number: Int) {
  tab.click("Change tree {number}")
  tab.click("Edit this tree")
}

fn renumber(tab: BrowserTab, number: Int, new_number: Int) {
  edit_tree(tab, number)
  tab.type("Number", "{new_number}")
  tab.click("Save")
}

const why = "Trees can't be renumbered or deleted while this device has unsaved ticks or stars."

test "Plot names an unsaved star, and holds up renumbering until it's saved or discarded" {
  set_time_limit(2m)
  play(() => {
    fran = forester()
    id = fran.send(Server.exercises.add_sample())
    tab = fran.open_tab("/exercises/{id}/plan")
    press_with_no_signal(tab, ["Star tree 5"])
    tab.click("Plot")
    expect named_in_notice(tab) == ["Tree 5 would be a crop tree."] and tab.is_visible(why)
    tab.click("Change tree 5")
    expect tab.is_disabled("Delete this tree")
    tab.click("Edit this tree")
    expect tab.is_disabled("Number") and tab.has_text(css("dialog"), why)
    tab.type("Wildlife points", "9")
    tab.click("Save")
    expect fran.send(Server.trees.list(id))[4].wildlife == 9

    answer = each("Save now", "Discard")
    tab.click(answer)
    expect not tab.is_visible(why)
    renumber(tab, 5, 105)
    renumber(tab, 4, 5)
    stand = fran.send(Server.trees.list(id))
    expect (stand[3].number, stand[3].species[..], stand[61].number) == (5, "Beech", 105)
    expect starred_by(fran, id) == if answer == "Save now" { [105] } else { [] }
  })
}

// The diameters of the trees that have these numbers, which tell Oak Bank's trees apart.
fn diameters(fran: TestClient, id: Str, numbers: [Int]) -> List<Text> {
  fran.send(Server.trees.list(id))
    .filter(tree => numbers.has(tree.number))
    .map(tree => Text("{tree.diameter}"))
    .sorted()
}

// Each of these does as much as the page allows.
fn try_renumbering(tab: BrowserTab, number: Int, new_number: Int) {
  edit_tree(tab, number)
  if tab.is_enabled("Number") { tab.type("Number", "{new_number}") }
  save_or_cancel(tab)
}

fn save_or_cancel(tab: BrowserTab) {
  tab.click("Save")
  if tab.is_visible("Cancel") { tab.click("Cancel") }
}

fn try_deleting(tab: BrowserTab, number: Int) {
  tab.click("Change tree {number}")
  if tab.is_disabled("Delete this tree") { return tab.press("escape") }
  press(tab, ["Delete this tree", "Delete"])
}

// In the last two, another tab had begun the change before anything was pressed.
type Change = renumber | delete | finish_renumbering | finish_deleting

test "however a draft's trees are changed, an unsaved mark is only saved on the tree that got it" {
  set_time_limit(10m)
  play(() => {
    fran = forester()
    id = drafted(fran)
    star(fran, id, [2])
    plot = fran.open_tab("/exercises/{id}/plot")
    change = each(Change.all)
    if change is :finish_renumbering {
      edit_tree(plot, 1)
      plot.type("Number", "9")
    } else if change is :finish_deleting {
      press(plot, ["Change tree 1", "Delete this tree"])
    }

    // Tree 1 is 50 cm, and tree 2 is 40 cm. Two presses leave a tick that seems to need no saving.
    (control, presses) = each(("Star tree 1", 1), ("Cut tree 1", 1), ("Cut tree 1", 2))
    plan = fran.open_tab("/exercises/{id}/plan")
    plan.set_network(:offline)
    for _ in 0..presses { plan.click(control) }
    plan.close()
    plot.set_network(:ok)
    wait(5s)
    match change {
      :renumber => try_renumbering(plot, 1, 9)
      :delete => try_deleting(plot, 1)
      :finish_renumbering => save_or_cancel(plot)
      :finish_deleting => plot.click("Delete")
    }

    try_renumbering(plot, 2, 1)
    plot.click("My plan")
    if plot.is_visible("Save now") { plot.click("Save now") }
    wait(1s)
    is_starred = control == "Star tree 1"
    expect diameters(fran, id, starred_by(fran, id))
      == if is_starred { ["40.0", "50.0"] } else { ["40.0"] }
    expect diameters(fran, id, cut_by(fran, id))
      == if not is_starred and presses == 1 { ["50.0"] } else { [] }
  })
}

test "an unsaved tick doesn't hold up another draft" {
  play(() => {
    fran = forester()
    (id, other_id) = (drafted(fran), drafted(fran))
    tab = fran.open_tab("/exercises/{id}/plan")
    press_with_no_signal(tab, ["Cut tree 1"])
    tab.visit("/exercises/{other_id}/plot")
    renumber(tab, 1, 9)
    expect fran.send(Server.trees.list(other_id))[4].number == 9
  })
}
