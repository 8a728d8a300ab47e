import messages

with Intl = messages.English {}

test "a near miss is never rounded into a hit" {
  expect share(1_996, 10_000, 20, most: 30).words == "19.9%"
  expect share(3_001, 10_000, 20, most: 30).words == "30.1%"
  expect share(3_000, 10_000, 20, most: 30).words == "30%"
}

test "all of nothing is kept" { expect share(0, 0, 85).words == "100%" }

test "a target that's out of reach is still on its gauge" {
  expect amount(2, 2, 8) == Progress { words: "2 of 2", reached: 25.0, least: 100.0 }
}
