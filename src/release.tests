// These read back what a plan shows of its crop trees. Most are on the sample plot.
import test_tabs { BrowserTab, css, wait }
import server/scenarios
import ../share/oak_bank { placed }
import ./browsing { press }
import ./classroom {
  anns_class, cut, cut_by, drafted, forester, opened, opened_sample, star, starred_by, trainee,
  trainee_id,
}
import ./main { play }
import ./trees

with scenarios, test_tabs

fn in_crop_list(tab: BrowserTab, selector: Str) -> List<Text> {
  tab.texts(css(".crop-trees {selector}"))
}

test "a plan lists its crop trees by number, for its author and for the forester" {
  play(() => {
    (fran, ann, id) = anns_class()
    tab = if each(true, false) {
      ann.open_tab("/exercises/{id}/plan")
    } else {
      fran.open_tab("/exercises/{id}/plans/{trainee_id("ann", fran, id)}")
    }

    expect in_crop_list(tab, ".tag") == ["5", "12", "17", "27"]
    expect in_crop_list(tab, ".competitors") == [
      "Competitors: 4, 7. Cut: 4.",
      "Competitors: 11, 14. Cut: 11.",
      "Competitors: 13, 15, 18. Cut: 13, 18.",
      "Competitors: 3, 28, 29. Cut: 28.",
    ]
    expect in_crop_list(tab, ".release")
      == ["75.0% released", "71.6% released", "80.4% released", "49.7% released"]
  })
}

test "protected trees compete, and a tree with no competitors is already free" {
  play(() => {
    fran = forester()
    id = opened_sample(fran)
    tab = trainee("cy", fran, id).open_tab("/exercises/{id}/plan")
    tab.resize(360, 740)
    press(tab, ["Star tree 46", "Star tree 1", "Cut tree 44", "Outcome"])
    expect in_crop_list(tab, ".competitors") == ["Competitors: 44, 45, 48. Cut: 44."]
    expect in_crop_list(tab, ".release") == ["Already free", "11.4% released"]
    expect not tab.overflows_horizontally(css("dialog"))
  })
}

test "with no positions, a plan lists its crop trees and says why they have no releases" {
  play(() => {
    fran = forester()
    tab = fran.open_tab("/exercises/{opened(fran)}/plan")
    expect tab.count(css(".crop-trees")) == 0
    tab.click("Star tree 1")
    expect in_crop_list(tab, "li") == ["1 Oak 50 cm · $500"]
    expect tab.is_visible(
      "Competitors and releases need every tree's position, and 5 trees have none."
    )
  })
}

test "a tap on the map stars a tree or ticks it, as the person chooses" {
  play(() => {
    fran = forester()
    id = opened_sample(fran)
    cut(fran, id, [5])
    tab = fran.open_tab("/exercises/{id}/plan")
    tab.resize(360, 740)
    press(tab, ["Map", "Star trees"])
    for number in [5, 12, 17, 12] {
      tab.tap("Star tree {number}")
      wait(1s)
    }

    expect starred_by(fran, id) == [5, 17] and cut_by(fran, id).is_empty()
    expect tab.is_checked("Star tree 5") and not tab.is_checked("Star tree 12")
    tab.click("Cut trees")
    tab.press_in("Cut tree 17", "space")
    expect tab.texts(css("svg .crop")) == ["5"] and tab.texts(css("svg .cut")) == ["17"]
    expect starred_by(fran, id) == [5] and cut_by(fran, id) == [17]
  })
}

test "the map joins each crop tree to its competitors, and the woodland marks it" {
  play(() => {
    (fran, _, id) = anns_class()
    tab = fran.open_tab("/exercises/{id}/plans/{trainee_id("ann", fran, id)}")
    tab.click("Map")
    expect tab.count(css(".links")) == 4 and not tab.is_visible("Star trees")
    for (number, competitors) in [(5, 2), (12, 2), (17, 3), (27, 3)] {
      lines = tab.attribute(css(".links[data-tree='{number}']"), "d") else ""
      expect lines.bytes.count(byte => byte == 'L') == competitors
      expect tab.count(css(".woodland .star[data-tree='{number}']")) == 1
    }

    expect tab.count(css(".woodland .star")) == 4
    expect tab.name_of(css(".woodland")) == "A woodland of 52 trees, with 4 crop trees"
  })
}

test "oak 46's star is on that oak, which beech 45 doesn't hide, even if that's starred too" {
  play(() => {
    fran = forester()
    id = opened_sample(fran)
    tab = trainee("ann", fran, id).open_tab("/exercises/{id}/plan")
    tab.click("Star tree 46")
    if each(false, true) { tab.click("Star tree 45") }
    if each(false, true) {
      tab.resize(360, 740)
      tab.click("Outcome")
      wait(1s)
    }

    its_star = tab.bounding_box(css(".woodland .star[data-tree='46']"))
    crown = tab.bounding_box(css(".woodland g[data-tree='46'] .crown"))
    expect crown.x < its_star.x and its_star.x + its_star.width < crown.x + crown.width
    expect crown.y < its_star.y and its_star.y + its_star.height < crown.y + crown.height
    oak_and_nearer = css(".woodland :is(g[data-tree='46'], g[data-tree='46'] ~ g) .crown")
    expect tab.bounding_boxes(oak_and_nearer).filter(it => it.overlaps(its_star)) == [crown]
    expect not tab.bounding_box(css(".framed .segmented"))
      .overlaps(tab.bounding_box(css(".woodland")))
  })
}

test "more than 25 crop trees are listed in pages, which close up when one is unstarred" {
  play(() => {
    fran = forester()
    id = opened_sample(fran)
    for number in 1..=26 { star(fran, id, [number]) }
    tab = fran.open_tab("/exercises/{id}/plan")
    tab.click("Page 2")
    expect in_crop_list(tab, ".tag") == ["26"]
    tab.click("Star tree 1")
    expect in_crop_list(tab, ".tag") == List.filled_by(25, i => Text("{i + 2}"))
  })
}

test "a map of the few trees that have positions joins none to a competitor" {
  play(() => {
    fran = forester()
    id = drafted(fran)
    fran.send(Server.trees.add_all(id, [placed(8, 30, 0, 0), placed(9, 30, 5, 5)]))
    tab = fran.open_tab("/exercises/{id}/plan")
    press(tab, ["Star tree 8", "Map"])
    expect tab.texts(css(".disc ~ text")) == ["8", "9"] and tab.count(css(".links")) == 0
    expect tab.is_visible("Not shown: 5 trees with no position.")
  })
}
