import test_tabs { open_tab, wait }
import ./pages {
  clocks, finish_test, next_hint, open_spring_hunt, prepare_wind_back, shown, start_spring_clock,
  while_frozen,
}

with test_tabs

test "a tab that missed a hint doesn't erase it" {
  tab = start_spring_clock()
  wait(3m)
  while_frozen(tab, other => other.click("I’ve given this hint"))
  tab.click("Order")
  expect next_hint(tab) == "2:00 | Hint 2 of 2 | Birds" and tab.is_checked("Order")
}

test "a tab that missed a move doesn't tick an insight of the wrong puzzle" {
  tab = start_spring_clock()
  while_frozen(tab, other => other.click("Move the team to Bells"))
  tab.click("Birds")
  expect shown(tab, "h1") == "Bells" and not tab.is_checked("Morse")
}

test "a tab that missed a stop doesn't end the break by picking a puzzle" {
  tab = start_spring_clock()
  while_frozen(tab, other => other.click("Stop the clock"))
  tab.click("Move the team to Bells")
  wait(10s)
  expect clocks(tab) == "0:00 | 0:00, stopped"
}

test "a note that's turned down for a missed move stays in its field" {
  tab = start_spring_clock()
  tab.type("Note for the author", "Loved the owl")
  while_frozen(tab, other => other.click("Move the team to Bells"))
  tab.click("Add note")
  expect shown(tab, "h1, .is-note") == "Bells"
  expect tab.value("Note for the author") == "Loved the owl"
}

test "a tab that missed the end of a test doesn't bring it back" {
  set_time_limit(120s)
  tab = start_spring_clock()
  while_frozen(tab, other => finish_test(other))
  tab.click("Order")
  expect tab.is_visible("Begin the test")
}

test "a tab that missed the start of a test doesn't replace it, or start its clock" {
  tab = open_spring_hunt()
  while_frozen(tab, other => other.click("Begin the test"))
  tab.click(each("Begin the test", "Rehearse"))
  expect shown(tab, "h1, .mood") == "Departures | Not started"
}

test "a break isn't taken off a puzzle that another tab has moved the team to" {
  tab = start_spring_clock()
  prepare_wind_back(tab, "1")
  open_tab("/").click("Move the team to Bells")
  wait(10s)
  tab.press("enter")
  expect shown(tab, ".puzzle-time") == "0:00 | 0:10"
}

test "no press that was meant for one puzzle changes the test once the team is on another" {
  set_time_limit(120s)
  tab = open_spring_hunt()
  for control in ["Rehearse", "Jump to the next hint", "Order"] { tab.click(control) }
  tab.type("Note for the author", "Hmm")
  control = each(
    "Birds",
    "Order",
    "Earlier: Order",
    "I’ve given this hint",
    "They’re close: wait 2 minutes",
    "They solved it",
    "Stop the clock",
    "Add note",
    "Undo tick",
    "Wind back",
  )

  if control == "Wind back" { prepare_wind_back(tab, "1") }

  // Behind a dialog, the moderator can miss a move that her tab has heard of.
  is_heard = tab.is_visible("Cancel") and each(true, false)
  before = tab.stored(:unsent, "playtests") else panic("a test is under way")
  moved = before.replace(`"current":0`, `"current":1`)
  tab.store(:unsent, "playtests", moved, is_heard: is_heard)
  wait(2s)
  if tab.is_visible(control) { tab.click(control) }
  expect tab.stored(:unsent, "playtests") == moved
  expect shown(tab, "h1") == "Bells" and tab.is_disabled("Undo")
}
