import test_tabs { css }
import server/scenarios { anonymous }
import ./account { joined }
import ./classroom { forester, oak_bank }
import ./main { play }

with scenarios

test "a forester starts an exercise, once its area makes sense" with test_tabs {
  play(() => {
    tab = forester().open_tab("/")
    tab.click("New exercise")
    tab.type("Title", "Oak Bank")
    tab.type("Measured in", "Inches and acres")
    tab.type("Area (ac)", "0")
    tab.click("Create")
    expect tab.is_visible("Enter an area from 0.01 to 100.")
    tab.type("Area (ac)", "1.25")
    tab.click("Create")
    expect tab.texts(css(".exercises li")) == ["Oak Bank 1.25 ac · led by fran"]
  })
}

test "a trainee can't start an exercise, and nor can a visitor" with test_tabs {
  play(() => {
    ann = joined("ann")
    expect not ann.open_tab("/").is_visible("New exercise")
    expect ann.send(Server.exercises.add(oak_bank())) fails e and e.kind is :forbidden
    expect anonymous().send(Server.exercises.add(oak_bank())) fails e and e.kind is :signed_out
  })
}
