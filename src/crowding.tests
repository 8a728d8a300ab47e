// Maps of trees that stand close together. site/src/map_layout.tests tries many more plots.
import test_tabs { BoundingBox, BrowserTab, css, wait }
import server/scenarios { TestClient }
import ../share/oak_bank
import ../share/tally_sheet
import ../share/tree { Tree }
import ./classroom { cut, cut_by, forester, trainee }
import ./exercises
import ./main { play }
import ./stages
import ./targets
import ./trees

with scenarios, test_tabs

fn opened_with(fran: TestClient, stand: List<Tree>) -> Text {
  id = fran.send(Server.exercises.add(oak_bank.details()))
  fran.send(Server.trees.add_all(id, stand))
  fran.send(Server.targets.set(id, :keep_every_species))
  fran.send(Server.stages.open(id))
  id
}

fn phone_map(user: TestClient, id: Str) -> BrowserTab {
  tab = user.open_tab("/exercises/{id}/plan")
  tab.resize(360, 740)
  tab.click("Map")
  tab
}

// No tree's circle touches another's.
fn are_apart(circles: [BoundingBox]) -> Bool {
  for i, a in circles {
    for b in circles[..i] {
      across = a.x + a.width / 2.0 - b.x - b.width / 2.0
      down = a.y + a.height / 2.0 - b.y - b.height / 2.0
      if (across * across + down * down).sqrt() <= (a.width + b.width) / 2.0 { return false }
    }
  }

  true
}

// Trees 5 and 6 are two stems of one lime, and 4 stands 70 cm from 3.
const close_pairs = """
  No,Species,DBH,Value,Wildlife,Protected,East,North
  1,Ash,30,40,1,no,0,0
  2,Ash,30,40,1,no,40,40
  3,Oak,60,300,9,yes,10,10
  4,Beech,55,90,1,no,10.7,10
  5,Lime,25,20,1,no,25,25
  6,Lime,25,20,1,no,25,25
  """

test "both maps show two stems at one spot, and a protected oak that's next to a beech" {
  set_time_limit(2m)
  play(() => {
    fran = forester()
    id = opened_with(fran, tally_sheet.read_trees(close_pairs, oak_bank.details()))
    ann = trainee("ann", fran, id)
    tab = phone_map(ann, id)
    expect tab.texts(css(".disc ~ text")).sorted() == ["1", "2", "3", "4", "5", "6"]
    expect are_apart(tab.bounding_boxes(css(".ring, .disc:first-child")))
    expect tab.texts(css(".ring ~ text")) == ["3"] and tab.count(css(".plot-map small")) == 0
    for number in [4, 5] { tab.tap("Cut tree {number}") }
    wait(1s)
    expect cut_by(ann, id) == [4, 5]

    cut(trainee("bo", fran, id), id, [4])
    fran.send(Server.stages.close(id))
    tab.visit("/exercises/{id}/results")
    expect are_apart(tab.bounding_boxes(css(".ring, .disc:first-child")))
    expect tab.texts(css("svg .level-contested")) == ["5"]
    expect tab.texts(css("svg .level-all_cut")) == ["4"]
    expect tab.texts(css("svg .level-all_kept")).sorted() == ["1", "2", "3", "6"]
    expect tab.count(css(".plot-map small")) == 0
  })
}

// These all stand at one spot, and have the longest numbers.
fn stems(count: Int) -> List<Tree> {
  List.filled_by(count, i => oak_bank.placed(9_000 + i, 30, 0, 0))
}

test "a map names up to ten trees that it hides, and counts the rest" {
  set_time_limit(5m)
  play(() => {
    ten = "trees 9037, 9038, 9039, 9040, 9041, 9042, 9043, 9044, 9045, 9046"
    (count, hidden) =
      each((38, Text("tree 9037")), (47, Text(ten)), (1_000, Text("{ten} and 953 more")))
    fran = forester()
    id = opened_with(fran, stems(count))
    tab = fran.open_tab("/exercises/{id}/plan")
    tab.click("Map")
    expect tab.texts(css(".disc ~ text")) == List.filled_by(37, i => Text("{9_000 + i}"))
    expect tab.texts(css(".plot-map small")) == ["Too crowded to show: {hidden}."]

    cut(trainee("ann", fran, id), id, [9_000])
    fran.send(Server.stages.close(id))
    tab.visit("/exercises/{id}/results")
    expect tab.texts(css(".plot-map small")) == ["Too crowded to show: {hidden}."]
  })
}

test "the smallest marker can be read and tapped on a phone, at the largest zoom" {
  set_time_limit(2m)
  play(() => {
    fran = forester()
    corners: List<Tree> = [oak_bank.placed(1, 30, -20, -20), oak_bank.placed(2, 30, 20, 20)]
    id = opened_with(fran, stems(37) + corners)
    tab = phone_map(fran, id)
    for _ in 0..4 {
      tab.double_click("Cut tree 9000")
      wait(1s)
    }

    number = tab.bounding_box(css("svg text", text: "9000"))
    circle = tab.bounding_box(css("[aria-label='Cut tree 9000'] .disc"))
    expect circle.width >= 44.0 and number.height >= 12.0 and number.width < circle.width
    tab.tap("Cut tree 9000")
    wait(1s)
    expect cut_by(fran, id) == [9_000]
  })
}
