// Taps on the map of the sample plot: single, double, and one after another.
import test_tabs { BrowserTab, css, wait }
import server/scenarios { TestClient }
import ./classroom { anns_class, cut, cut_by, starred_by }
import ./main { play }

with scenarios, test_tabs

const anns_cut: List<Int> = [4, 8, 11, 13, 18, 24, 28, 29, 31, 49, 62]
const anns_stars: List<Int> = [5, 12, 17, 27]

// Ann's phone shows the map of her plan, which meets every target.
type Phone { ann: TestClient, id: Text, tab: BrowserTab }

fn Phone.new() -> Phone {
  (_, ann, id) = anns_class()
  cut(ann, id, [29])
  tab = ann.open_tab("/exercises/{id}/plan")
  tab.resize(360, 740)
  tab.click("Map")
  wait(1s)
  Phone { ann, id, tab }
}

// The trees that are cut, and those that are starred.
fn Phone.saved(self) -> (List<Int>, List<Int>) { (cut_by(@ann, @id), starred_by(@ann, @id)) }
fn Phone.shown(self) -> (List<Int>, List<Int>) { (@numbers("cut"), @numbers("crop")) }

fn Phone.numbers(self, class: Str) -> List<Int> {
  @tab.texts(css("svg .{class}")).filter_map(text => text.to_int()).sorted()
}

fn Phone.settles_on(self, cut_trees: [Int], stars: [Int]) {
  wait(1s)
  expect @shown() == (cut_trees.sorted(), stars.sorted())
  expect @saved() == @shown()
}

fn Phone.tap_each(self, verb: Str, numbers: [Int], gap: Duration = 200ms) {
  for number in numbers {
    @tab.tap("{verb} tree {number}")
    wait(gap)
  }
}

fn Phone.zoom_out(self) {
  @tab.press_in("Map of the plot", "0")
  wait(1s)
}

test "a double tap or a double click on a tree leaves a passing plan as it was" {
  set_time_limit(2m)
  play(() => {
    phone = Phone()
    phone.tap_each("Cut", [27, 27])
    phone.settles_on(anns_cut, anns_stars)
    phone.tab.double_click("Cut tree 27")
    phone.settles_on(anns_cut, anns_stars)

    phone.zoom_out()
    phone.tab.click("Star trees")
    phone.tap_each("Star", [4, 4])
    phone.settles_on(anns_cut, anns_stars)
    expect phone.tab.has_text(css(".outcome-bar"), "Meets every target")
  })
}

test "six trees that are tapped 0.2 seconds apart are all cut" {
  set_time_limit(2m)
  play(() => {
    phone = Phone()
    phone.tap_each("Cut", [1, 2, 3, 6, 7, 9])
    phone.settles_on(anns_cut + [1, 2, 3, 6, 7, 9], anns_stars)
  })
}
