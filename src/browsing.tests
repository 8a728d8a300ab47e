// What the scenes do in a tab, and read back from it.
import test_tabs { BrowserTab, css, wait }

pub fn press(tab: BrowserTab, controls: [Str]) {
  for control in controls { tab.click(control) }
}

// The page gives up on each press, and then the signal returns.
pub fn press_with_no_signal(tab: BrowserTab, controls: [Str]) {
  tab.set_network(:offline)
  press(tab, controls)
  wait(2m)
  tab.set_network(:ok)
  wait(30s)
}

// Presses each tree's box, which unticks one that's ticked.
pub fn tick(tab: BrowserTab, numbers: [Int]) {
  for number in numbers { tab.click("Cut tree {number}") }
}

pub fn ticked_on(tab: BrowserTab) -> List<Text> { tab.texts(css(".tile.cut .tag")) }

// What each of Oak Bank's trees shows, by its box and its star.
pub fn choices_on(tab: BrowserTab) -> Text {
  [1, 2, 3, 4, 7]
    .map(number => {
      is_starred = tab.attribute("Star tree {number}", "aria-pressed") == "true"
      match (tab.is_checked("Cut tree {number}"), is_starred) {
        (false, false) => Text("Keep")
        (true, false) => "Cut"
        (false, true) => "Crop"
        (true, true) => "Both"
      }
    })
    .join(" ")
}

pub fn summary(tab: BrowserTab) -> Text { tab.texts(css(".outcome .summary")).join("") }

// The lines of the notice about unsaved marks.
pub fn named_in_notice(tab: BrowserTab) -> List<Text> { tab.texts(css(".unsaved li")) }
