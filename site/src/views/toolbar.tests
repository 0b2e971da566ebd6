import test_tabs { css, wait }
import ../pages { open_spring_hunt, prepare_wind_back, shown, start_spring_clock, wind_back }

with test_tabs

test "a forgotten break is taken off, as far back as the last thing recorded" {
  tab = start_spring_clock()
  wait(30s)
  tab.click("Order")
  wait(10m)
  wind_back(tab, "9")
  expect shown(tab, ".puzzle-time, .countdown") == "1:30 | 0:00 | 1:30"
  wind_back(tab, "9")
  expect shown(tab, ".puzzle-time") == "0:30 | 0:00"
}

test "the clock can't be wound forward, and a dialog that's left changes nothing" {
  tab = start_spring_clock()
  wait(2m)
  prepare_wind_back(tab, "-5")
  expect tab.has_text(css("dialog"), "which is 2:00 ago")
  expect tab.is_disabled("Wind back")
  tab.type("Minutes to take off", "1")
  tab.press("escape")
  expect shown(tab, ".puzzle-time") == "2:00 | 0:00"
}

test "winding back stops at a note or a hold" {
  tab = start_spring_clock()
  wait(3m)
  tab.type("Note for the author", "Lunch")
  tab.click(each("Add note", "They’re close: wait 2 minutes"))
  wait(10s)
  wind_back(tab, "5")
  expect shown(tab, ".puzzle-time") == "3:00 | 0:00"
}

test "the moderator is told that winding back a solved puzzle moves its solve" {
  tab = start_spring_clock()
  wait(100s)
  tab.click("They solved it")
  prepare_wind_back(tab, "1")
  expect tab.has_text(css("dialog"), "The solve moves back with it.")
}

test "winding back moves nothing in the diary, unless its dialog says so" {
  tab = open_spring_hunt()
  for control in ["Rehearse", "Jump to the next hint"] { tab.click(control) }
  tab.type("Note for the author", "Lunch")
  tab.click(
    each(
      "Order",
      "I’ve given this hint",
      "They’re close: wait 2 minutes",
      "Add note",
      "They solved it",
    )
  )
  diary = shown(tab, ".diary li")
  prepare_wind_back(tab, "9")
  is_warned = tab.has_text(css("dialog"), "moves back")
  tab.click("Wind back")
  expect is_warned == (shown(tab, ".diary li") != diary)
}
