// The example in README.md, press by press. Change the two together.
import test_tabs { css, open_tab, wait }
import server/scenarios
import ./account { join_by_form, sign_in_by_form }
import ./browsing { press, summary, tick }
import ./classroom { passing_cut, passing_stars }
import ./main { play }

with scenarios, test_tabs

test "a forester marks the sample, a trainee joins, and closing shows the results" {
  set_time_limit(3m)
  play(() => {
    laptop = open_tab("/", browser: "laptop")
    sign_in_by_form(laptop, "admin", "a-password")
    press(laptop, ["Try a sample plot", "My plan"])
    for number in passing_stars { laptop.click("Star tree {number}") }
    tick(laptop, passing_cut)
    expect summary(laptop) == "11 cut, 51 kept Meets every target"
    tick(laptop, [48])
    expect summary(laptop) == "12 cut, 50 kept Fails: cuts a protected tree"
    tick(laptop, [48])
    press(laptop, ["Class", "Open the exercise"])

    phone = open_tab("/", browser: "phone")
    join_by_form(phone, "Ann")
    phone.type("Class code", laptop.texts(css(".code")).join(""))
    press(phone, ["Join", "Star tree 5"])
    tick(phone, [4, 8])
    expect summary(phone) == "2 cut, 60 kept Meets 4 of 7 targets"
    phone.click("I've finished")
    wait(2s)
    expect laptop.is_visible("1 of 1 finished")

    press(laptop, ["Close the exercise", "Close it"])
    expect laptop.texts(css(".stats > div"))
      == ["Plans 1", "Passed 0", "Cut a protected tree 0", "Trees all agreed on 62 of 62"]
    expect laptop.texts(css(".starred-trees .tree-number")) == ["5", "12", "17", "27"]
    wait(2s)
    expect phone.is_visible("Differs on 12 of 62 trees") and phone.is_disabled("Cut tree 4")
    phone.click("Results")
    expect phone.is_visible("The class agreed on every tree.")
  })
}
