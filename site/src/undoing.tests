// When Undo and Redo ask first.
import test_tabs { css, open_tab, wait }
import ./pages { cities, clocks, next_hint, question, start_sample_clock, trips, while_frozen }

with test_tabs

test "undoing a break asks first, and declining keeps the history" {
  tab = start_sample_clock()
  wait(1m)
  tab.click(trips)
  wait(1m)
  tab.click("Stop the clock")
  wait(30m)
  for control in ["Start the clock", "Undo start"] { tab.click(control) }
  expect question(tab) == "" and clocks(tab) == "2:00 | 0:00 | 0:00, stopped"
  tab.click("Undo stop")
  expect question(tab) == "Undo this stop? | Departures gains 30:00."
  tab.click("Cancel")
  expect clocks(tab) == "2:00 | 0:00 | 0:00, stopped" and tab.is_checked(trips)
  expect tab.is_enabled("Redo")
  tab.press("ctrl+z")
  tab.click("Undo it")
  expect clocks(tab) == "32:00 | 0:00 | 0:00, running" and tab.count(css("dialog")) == 0
}

test "Undo asks about a minute, but not about 59 seconds" {
  tab = start_sample_clock()
  wait(1m)
  tab.click("Stop the clock")
  (pause, asked, after) = each(
    (59s, "", "1:59 | 0:00 | 0:00, running"),
    (60s, "Undo this stop? | Departures gains 1:00.", "1:00 | 0:00 | 0:00, stopped"),
  )

  wait(pause)
  tab.click("Undo stop")
  expect question(tab) == asked and clocks(tab) == after
}

test "undoing a given hint asks first" {
  tab = start_sample_clock()
  wait(3m)
  tab.click("I’ve given this hint")
  wait(1m)
  tab.click("Undo hint")
  expect question(tab)
    == "Undo this hint? | Hint 1 of 3 for “{cities}” is taken back: “Why would a railway board list cities that no train could reach?”"
  tab.click("Cancel")
  expect next_hint(tab) == "1:00 | Hint 1 of 2 | {trips}"
  for control in ["Undo hint", "Undo it"] { tab.click(control) }
  expect next_hint(tab).starts_with("Hint 1 of 3 | {cities} | Why")
}

test "a question names both puzzles of a move, and keeps up with the time" {
  tab = start_sample_clock()
  tab.click("Move the team to Birds on the Wire")
  wait(1m)
  for control in ["Undo move", "Undo it"] { tab.click(control) }
  tab.press("ctrl+shift+z")
  wait(5s)
  expect question(tab) == "Redo this move? | Departures loses 1:05. | Birds on the Wire gains 1:05."
  tab.click("Redo it")
  expect clocks(tab) == "0:00 | 1:05 | 0:00, running"
}

test "a question keeps up with a break too, and no key answers it by accident" {
  tab = start_sample_clock()
  tab.click("Stop the clock")
  wait(1m)
  for keys in ["ctrl+z", "ctrl+z", "1", "s"] { tab.press(keys) }
  wait(5s)
  expect question(tab) == "Undo this stop? | Departures gains 1:05."
  tab.press("enter")
  expect question(tab) == "" and clocks(tab) == "0:00 | 0:00 | 0:00, stopped"
  expect tab.is_visible("Undo stop")
}

test "a yes doesn't undo what another tab has done since the question" {
  tab = start_sample_clock()
  tab.click("Stop the clock")
  wait(1m)
  tab.click("Undo stop")
  if each(true, false) {
    open_tab("/").click(trips)
  } else {
    while_frozen(tab, other => other.click(trips))
    tab.click("Undo it")
  }

  expect question(tab) == "" and clocks(tab) == "0:00 | 0:00 | 0:00, stopped"
  expect tab.is_checked(trips)
}
