import test_tabs { css, wait }
import ../pages { next_hint, shown, start_spring_clock }

with test_tabs

test "a tick withdraws its hint, and the last prerequisite starts the next clock" {
  tab = start_spring_clock()
  wait(200s)
  expect next_hint(tab) == "Hint 1 of 2 | Birds | Birds hint 1"
  tab.click("Birds")
  expect next_hint(tab) == "2:40 | Hint 1 of 1 | Order"
  expect tab.texts(css(".standing")) == [
    "Reached at 3:20",
    "Within reach for 3:20",
    "Waiting for insight 2",
    "Waiting for insight 3",
  ]

  wait(100s)
  tab.click("Order")
  wait(10s)
  expect next_hint(tab) == "3:50 | Hint 1 of 2 | Index"
  expect shown(tab, ".tally, .is-open .standing") == "2 of 4 reached | Within reach for 0:10"
}

test "an arc joins each insight to what builds on it, and fills in when that's reached" {
  tab = start_spring_clock()
  tab.click("Birds")
  expect tab.count(css(".links path")) == 3
  expect tab.attribute(css("path.is-met"), "d") == "M100 5 C25 5 25 25 100 25"
}

test "a team that skips ahead gets no hints for what's behind it" {
  tab = start_spring_clock()
  wait(30s)
  tab.click("Index")
  wait(7m)
  expect tab.is_visible("No hint to give")
  expect tab.texts(css(".standing")) == [
    "Skipped, so it needs no hints",
    "Skipped, so it needs no hints",
    "Reached at 0:30, ahead of insights 1 and 2",
    "Within reach for 7:00",
  ]
}

test "unticking a prerequisite withdraws a hint, and none is repeated afterward" {
  tab = start_spring_clock()
  tab.click("Birds")
  tab.click("Order")
  wait(4m)
  tab.click("I’ve given this hint")
  wait(1m)
  expect next_hint(tab) == "Hint 2 of 2 | Index | Index hint 2"
  for control in ["Order", "Yes, untick it"] { tab.click(control) }
  expect next_hint(tab) == "1:00 | Hint 1 of 1 | Order"
  tab.click("Order")
  expect next_hint(tab) == "1:00 | Hint 2 of 2 | Index"
  expect tab.count(css(".insight:nth-child(3) .is-given")) == 1
}

test "each puzzle has its own ticks" {
  tab = start_spring_clock()
  tab.click("Birds")
  tab.click("Move the team to Bells")
  expect not tab.is_checked("Morse")
  tab.click("Move the team to Aviary")
  expect tab.is_checked("Birds")
}

test "a late tick is moved back with the clock that it started, but not past its hint" {
  tab = start_spring_clock()
  tab.click("Order")
  wait(3m)
  tab.click("I’ve given this hint")
  wait(50s)
  tab.click("Birds")
  tab.click("Earlier: Birds")
  expect next_hint(tab) == "3:30 | Hint 1 of 2 | Index"
  tab.click("Earlier: Birds")
  expect tab.is_visible("Reached at 3:00") and not tab.is_visible("Earlier: Birds")
}

test "moving back a tick that was made out of order mends the false skip" {
  tab = start_spring_clock()
  tab.click("Order")
  wait(1m)
  tab.click("Index")
  wait(2s)
  tab.click("Birds")
  expect tab.is_visible("Reached at 1:00, ahead of insight 1")
  tab.click("Earlier: Birds")
  expect tab.is_visible("Reached at 1:00")
}

test "a tick can't be moved back past its prerequisite" {
  tab = start_spring_clock()
  tab.click("Birds")
  wait(50s)
  tab.click("Order")
  wait(10s)
  tab.click("Index")
  tab.click("Earlier: Index")
  expect tab.texts(css(".standing"))[2] == "Reached at 0:50"
}
