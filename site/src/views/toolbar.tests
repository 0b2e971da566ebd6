import test_tabs { css, open_tab, wait }
import ../pages {
  next_hint, open_spring_hunt, prepare_wind_back, shown, start_spring_clock, wind_back,
}

with test_tabs

test "undoing an untick brings back the tick's time, and loses none from the clock" {
  tab = start_spring_clock()
  wait(20s)
  tab.click("Birds")
  wait(20s)
  tab.click("Birds")
  wait(20s)
  tab.click("Undo untick")
  expect shown(tab, ".puzzle-time, .is-reached .standing") == "1:00 | 0:00 | Reached at 0:20"
}

test "undoing a move gives its time back to the puzzle that the team was on" {
  tab = start_spring_clock()
  wait(10s)
  tab.click("Move the team to Bells")
  wait(30s)
  tab.click("Undo move")
  expect shown(tab, ".puzzle-time") == "0:40 | 0:00"
  tab.click("Redo")
  expect shown(tab, ".puzzle-time") == "0:10 | 0:30"
}

test "undoing a hint offers it again, but not after a reload" {
  tab = start_spring_clock()
  wait(3m)
  tab.click("I’ve given this hint")
  wait(10s)
  for control in ["Undo hint", "Undo it"] { tab.click(control) }
  expect next_hint(tab) == "Hint 1 of 2 | Birds | Birds hint 1"
  tab.click("I’ve given this hint")
  tab.reload()
  expect next_hint(tab) == "2:00 | Hint 2 of 2 | Birds" and tab.is_disabled("Undo")
}

test "undo can't erase what was recorded in another tab" {
  tab = start_spring_clock()
  tab.click("Birds")
  open_tab("/").click("Order")
  expect tab.is_checked("Order") and tab.is_disabled("Undo")
}

test "a late tick is moved back with the clock that it started, but not past its hint" {
  tab = start_spring_clock()
  tab.click("Order")
  wait(3m)
  tab.click("I’ve given this hint")
  wait(50s)
  tab.click("Birds")
  tab.click("Earlier: Birds")
  expect next_hint(tab) == "3:30 | Hint 1 of 2 | Index"
  tab.click("Earlier: Birds")
  expect tab.is_visible("Reached at 3:00") and not tab.is_visible("Earlier: Birds")
}

test "moving back a tick that was made out of order mends the false skip" {
  tab = start_spring_clock()
  tab.click("Order")
  wait(1m)
  tab.click("Index")
  wait(2s)
  tab.click("Birds")
  expect tab.is_visible("Reached at 1:00, ahead of insight 1")
  tab.click("Earlier: Birds")
  expect tab.is_visible("Reached at 1:00")
}

test "a forgotten break is taken off, as far back as the last thing recorded" {
  tab = start_spring_clock()
  wait(30s)
  tab.click("Order")
  wait(10m)
  wind_back(tab, "9")
  expect shown(tab, ".puzzle-time, .countdown") == "1:30 | 0:00 | 1:30"
  wind_back(tab, "9")
  expect shown(tab, ".puzzle-time") == "0:30 | 0:00"
}

test "the clock can't be wound forward, and a dialog that's left changes nothing" {
  tab = start_spring_clock()
  wait(2m)
  prepare_wind_back(tab, "-5")
  expect tab.has_text(css("dialog"), "which is 2:00 ago")
  expect tab.is_disabled("Wind back")
  tab.type("Minutes to take off", "1")
  tab.press("escape")
  expect shown(tab, ".puzzle-time") == "2:00 | 0:00"
}

test "a tick can't be moved back past its prerequisite" {
  tab = start_spring_clock()
  tab.click("Birds")
  wait(50s)
  tab.click("Order")
  wait(10s)
  tab.click("Index")
  tab.click("Earlier: Index")
  expect tab.texts(css(".standing"))[2] == "Reached at 0:50"
}

test "winding back stops at a note or a hold too" {
  tab = start_spring_clock()
  wait(3m)
  tab.type("Note for the author", "Lunch")
  tab.click(each("Add note", "They’re close: wait 2 minutes"))
  wait(10s)
  wind_back(tab, "5")
  expect shown(tab, ".puzzle-time") == "3:00 | 0:00"
}

test "the moderator is told that winding back a solved puzzle moves its solve" {
  tab = start_spring_clock()
  wait(100s)
  tab.click("They solved it")
  prepare_wind_back(tab, "1")
  expect tab.has_text(css("dialog"), "The solve moves back with it.")
}

test "winding back moves nothing in the diary, unless its dialog says so" {
  tab = open_spring_hunt()
  for control in ["Rehearse", "Jump to the next hint"] { tab.click(control) }
  tab.type("Note for the author", "Lunch")
  tab.click(
    each(
      "Order",
      "I’ve given this hint",
      "They’re close: wait 2 minutes",
      "Add note",
      "They solved it",
    )
  )
  diary = shown(tab, ".diary li")
  prepare_wind_back(tab, "9")
  is_warned = tab.has_text(css("dialog"), "moves back")
  tab.click("Wind back")
  expect is_warned == (shown(tab, ".diary li") != diary)
}
