// Taps on the map of the sample plot: single, double, and one after another.
import test_tabs { BrowserTab, css, wait }
import server/scenarios { TestClient }
import ./browsing { named_in_notice, press }
import ./classroom {
  class_in_sample, cut_by, mark_passing_plan, passing_cut, passing_stars, starred_by, too_late,
}
import ./main { play }
import ./stages

with scenarios, test_tabs

// Ann's phone shows the map of her plan, which meets every target.
type Phone { ann: TestClient, id: Text, tab: BrowserTab }

fn Phone.new() -> Phone {
  (_, ann, id) = class_in_sample()
  mark_passing_plan(ann, id)
  tab = ann.open_tab("/exercises/{id}/plan")
  tab.resize(360, 740)
  tab.click("Map")
  wait(1s)
  Phone { ann, id, tab }
}

// The trees that are cut, and those that are starred.
fn Phone.saved(self) -> (List<Int>, List<Int>) { (cut_by(@ann, @id), starred_by(@ann, @id)) }
fn Phone.shown(self) -> (List<Int>, List<Int>) { (@numbers("cut"), @numbers("crop")) }

fn Phone.numbers(self, class: Str) -> List<Int> {
  @tab.texts(css("svg .{class}")).filter_map(text => text.to_int()).sorted()
}

fn Phone.settles_on(self, cut_trees: [Int], stars: [Int]) {
  wait(1s)
  expect @shown() == (cut_trees.sorted(), stars.sorted())
  expect @saved() == @shown()
}

fn Phone.tap_each(self, verb: Str, numbers: [Int], gap: Duration = 200ms) {
  for number in numbers {
    @tab.tap("{verb} tree {number}")
    wait(gap)
  }
}

fn Phone.zoom_out(self) {
  @tab.press_in("Map of the plot", "0")
  wait(1s)
}

test "a double tap or a double click on a tree leaves a passing plan as it was" {
  set_time_limit(2m)
  play(() => {
    phone = Phone()
    phone.tap_each("Cut", [27, 27])
    phone.settles_on(passing_cut, passing_stars)
    phone.tab.double_click("Cut tree 27")
    phone.settles_on(passing_cut, passing_stars)

    phone.zoom_out()
    phone.tab.click("Star trees")
    phone.tap_each("Star", [4, 4])
    phone.settles_on(passing_cut, passing_stars)
    expect phone.tab.has_text(css(".outcome-bar"), "Meets every target")
  })
}

test "six trees that are tapped 0.2 seconds apart are all cut" {
  set_time_limit(2m)
  play(() => {
    phone = Phone()
    phone.tap_each("Cut", [1, 2, 3, 6, 7, 9])
    phone.settles_on(passing_cut + [1, 2, 3, 6, 7, 9], passing_stars)
  })
}

test "a tap counts at any pause after one on a close neighbor" {
  set_time_limit(5m)
  play(() => {
    phone = Phone()
    for ms in 0..=600 by 75 {
      phone.tap_each("Cut", [3, 2], gap: Duration.from_ms(ms))
      phone.settles_on(
        if ms % 150 == 0 { passing_cut + [2, 3] } else { passing_cut },
        passing_stars,
      )
    }
  })
}

fn picture() -> Text { css(".plot-map svg:has(.disc)") }

fn Phone.scale(self) -> F64 {
  (@tab.bounding_box(picture()).width / @tab.bounding_box(css(".plot-map")).width).round()
}

test "no double tap or double click changes a mark, or even sends one, at any zoom" {
  set_time_limit(5m)
  play(() => {
    phone = Phone()
    verb = each("Cut", "Star")
    phone.tab.click("{verb} trees")

    // These are kept, cut and starred. The taps go on through the last zoom, and back out.
    for number in [25, 24, 27] {
      target: Text = "{verb} tree {number}"
      for gap in [450ms, 0ms, 100ms, 280ms, 100ms, 100ms] {
        phone.tap_each(verb, [number], gap: gap)
        expect phone.saved() == (passing_cut, passing_stars)
        phone.tab.tap(target)
        phone.settles_on(passing_cut, passing_stars)
      }

      phone.tab.double_click(target)
      phone.settles_on(passing_cut, passing_stars)
      expect phone.scale() > 1.0
      phone.zoom_out()
    }
  })
}

// This is bare ground, just below tree 27.
fn Phone.tap_by_27(self) {
  @tab.finger_down(picture(), 68.0, 245.0)
  @tab.finger_up()
}

test "a double tap that's half on a tree zooms, and marks nothing" {
  set_time_limit(2m)
  play(() => {
    phone = Phone()
    for is_tree_first in [true, false] {
      if is_tree_first { phone.tab.tap("Cut tree 27") } else { phone.tap_by_27() }
      wait(100ms)
      if is_tree_first { phone.tap_by_27() } else { phone.tab.tap("Cut tree 27") }
      phone.settles_on(passing_cut, passing_stars)
      expect phone.scale() == 2.0
      phone.zoom_out()
    }
  })
}

// Trees 2, 3, 27 and 29 are close enough for two taps to look like a double tap.
type Neighbor = Int where 0 <= it <= 3

table Gap          | time: Duration {
  instant          | 0ms
  brief            | 200ms
  too_slow_to_zoom | 450ms
  long             | 550ms
}

data Touch { neighbor: Neighbor, gap_after: Gap }
type Touches = List<Touch> where it.size <= 12

test "however taps follow each other, each counts unless it's half of a double tap on one tree" (
  touches: Touches,
) {
  set_time_limit(10m)
  play(() => {
    phone = Phone()
    var cut_trees = Set.of(passing_cut), stars = Set.of(passing_stars)

    // The last single tap's tree and time, and the marks before it.
    var last: (Int, Moment, Set<Int>, Set<Int>)? = none
    for touch in touches {
      // A step that waits for the server lengthens its gap, so this goes by the clock. That may be
      // a millisecond off the page's, so no gap is left right at the limit.
      if last is some(it) and 495ms < Clock.now() - it.1 < 505ms { wait(10ms) }
      (number, now, scale) = ([2, 3, 27, 29][touch.neighbor], Clock.now(), phone.scale())
      phone.tab.tap("Cut tree {number}")
      if last.take() is some(first) and first.0 == number and now - first.1 <= 500ms {
        (cut_trees, stars) = (first.2, first.3)
        phone.tab.press_in("Map of the plot", "0")
      } else {
        last = (number, now, copy cut_trees, copy stars)
        if not cut_trees.swap_remove(number) { cut_trees.add(number) }
        stars.swap_remove(number)
        expect phone.scale() == scale
      }

      wait(touch.gap_after.time)
    }

    phone.settles_on(cut_trees.keys(), stars.keys())
  })
}

test "a tap shows at once, and isn't lost by finishing, leaving the map or reloading straight away" {
  set_time_limit(2m)
  play(() => {
    phone = Phone()
    phone.tab.tap("Cut tree 1")
    expect phone.tab.is_checked("Cut tree 1") and phone.tab.count(css(".unsaved")) == 0
    match each("finish", "leave", "reload") {
      "finish" => {
        phone.tab.click("I've finished")
        expect phone.tab.is_visible("Marked as finished")
      }
      "leave" => phone.tab.click("Practice Stand")
      else => {
        phone.tab.reload()
        phone.tab.click("Save now")
      }
    }

    wait(1s)
    expect cut_by(phone.ann, phone.id) == [1] + passing_cut
  })
}

test "a double tap neither sends a tree's unsaved tick nor forgets it" {
  set_time_limit(2m)
  play(() => {
    phone = Phone()
    phone.tab.set_network(:offline)
    phone.tab.tap("Cut tree 27")
    wait(2m)
    phone.tab.set_network(:ok)
    wait(30s)
    phone.tap_each("Cut", [27, 27])
    wait(5s)
    expect named_in_notice(phone.tab) == ["Tree 27 would be cut."]
    expect phone.saved() == (passing_cut, passing_stars)
  })
}

// Returns a tab in which Ann tapped tree 1 a tenth of a second ago, so that it hasn't been sent.
fn just_tapped(ann: TestClient, id: Str) -> BrowserTab {
  tab = ann.open_tab("/exercises/{id}/plan")
  tab.click("Map")
  tab.tap("Cut tree 1")
  wait(100ms)
  tab
}

test "a star in the list takes the place of a tap that hasn't been sent" {
  set_time_limit(2m)
  play(() => {
    (_, ann, id) = class_in_sample()
    tab = just_tapped(ann, id)
    press(tab, ["List", "Star tree 1"])
    wait(2s)
    expect starred_by(ann, id) == [1] and cut_by(ann, id).is_empty()
    expect tab.count(css(".unsaved")) == 0 and tab.stored(:unsent, "unsaved ticks") == "[]"
  })
}

test "a tap that closing overtakes is refused, and goes back" {
  set_time_limit(2m)
  play(() => {
    (fran, ann, id) = class_in_sample()
    tab = just_tapped(ann, id)
    fran.send(Server.stages.close(id))
    wait(2s)
    expect tab.has_text(css("body"), too_late) and not tab.is_checked("Cut tree 1")
    expect tab.count(css("svg .cut")) == 0 and cut_by(ann, id).is_empty()
  })
}
