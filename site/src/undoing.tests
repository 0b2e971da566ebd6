// What Undo and Redo bring back, when they ask first, and where their history ends.
import test_tabs { css, open_tab, wait }
import ./pages {
  cities, clocks, finish_test, next_hint, question, shown, start_sample_clock, start_spring_clock,
  trips, while_frozen,
}

with test_tabs

test "undoing a break asks first, and declining keeps the history" {
  tab = start_sample_clock()
  wait(1m)
  tab.click(trips)
  wait(1m)
  tab.click("Stop the clock")
  wait(30m)
  for control in ["Start the clock", "Undo start"] { tab.click(control) }
  expect question(tab) == "" and clocks(tab) == "2:00 | 0:00 | 0:00, stopped"
  tab.click("Undo stop")
  expect question(tab) == "Undo this stop? | Departures gains 30:00."
  tab.click("Cancel")
  expect clocks(tab) == "2:00 | 0:00 | 0:00, stopped" and tab.is_checked(trips)
  expect tab.is_enabled("Redo")
  tab.press("ctrl+z")
  tab.click("Undo it")
  expect clocks(tab) == "32:00 | 0:00 | 0:00, running" and tab.count(css("dialog")) == 0
}

test "Undo asks about a minute, but not about 59 seconds" {
  tab = start_sample_clock()
  wait(1m)
  tab.click("Stop the clock")
  (pause, asked, after) = each(
    (59s, "", "1:59 | 0:00 | 0:00, running"),
    (60s, "Undo this stop? | Departures gains 1:00.", "1:00 | 0:00 | 0:00, stopped"),
  )

  wait(pause)
  tab.click("Undo stop")
  expect question(tab) == asked and clocks(tab) == after
}

test "undoing a given hint asks first" {
  tab = start_sample_clock()
  wait(3m)
  tab.click("I’ve given this hint")
  wait(1m)
  tab.click("Undo hint")
  expect question(tab)
    == "Undo this hint? | Hint 1 of 3 for “{cities}” is taken back: “Why would a railway board list cities that no train could reach?”"
  tab.click("Cancel")
  expect next_hint(tab) == "1:00 | Hint 1 of 2 | {trips}"
  for control in ["Undo hint", "Undo it"] { tab.click(control) }
  expect next_hint(tab).starts_with("Hint 1 of 3 | {cities} | Why")
}

test "Redo's question names both puzzles of a move, and keeps up with the time" {
  tab = start_sample_clock()
  tab.click("Move the team to Birds on the Wire")
  wait(1m)
  for control in ["Undo move", "Undo it"] { tab.click(control) }
  tab.press("ctrl+shift+z")
  wait(5s)
  expect question(tab) == "Redo this move? | Departures loses 1:05. | Birds on the Wire gains 1:05."
  tab.click("Redo it")
  expect clocks(tab) == "0:00 | 1:05 | 0:00, running"
}

test "Undo's question keeps up with a break, and no key answers it by accident" {
  tab = start_sample_clock()
  tab.click("Stop the clock")
  wait(1m)
  for keys in ["ctrl+z", "ctrl+z", "1", "s"] { tab.press(keys) }
  wait(5s)
  expect question(tab) == "Undo this stop? | Departures gains 1:05."
  tab.press("enter")
  expect question(tab) == "" and clocks(tab) == "0:00 | 0:00 | 0:00, stopped"
  expect tab.is_visible("Undo stop")
}

test "a yes doesn't undo what another tab has done since the question" {
  tab = start_sample_clock()
  tab.click("Stop the clock")
  wait(1m)
  tab.click("Undo stop")
  if each(true, false) {
    open_tab("/").click(trips)
  } else {
    while_frozen(tab, other => other.click(trips))
    tab.click("Undo it")
  }

  expect question(tab) == "" and clocks(tab) == "0:00 | 0:00 | 0:00, stopped"
  expect tab.is_checked(trips)
}

test "undoing an untick brings back the tick's time, and loses none from the clock" {
  tab = start_spring_clock()
  wait(20s)
  tab.click("Birds")
  wait(20s)
  tab.click("Birds")
  wait(20s)
  tab.click("Undo untick")
  expect shown(tab, ".puzzle-time, .is-reached .standing") == "1:00 | 0:00 | Reached at 0:20"
}

test "undoing a move gives its time back to the puzzle that the team was on" {
  tab = start_spring_clock()
  wait(10s)
  tab.click("Move the team to Bells")
  wait(30s)
  tab.click("Undo move")
  expect shown(tab, ".puzzle-time") == "0:40 | 0:00"
  tab.click("Redo")
  expect shown(tab, ".puzzle-time") == "0:10 | 0:30"
}

test "undoing a hint offers it again, but not after a reload" {
  tab = start_spring_clock()
  wait(3m)
  tab.click("I’ve given this hint")
  wait(10s)
  for control in ["Undo hint", "Undo it"] { tab.click(control) }
  expect next_hint(tab) == "Hint 1 of 2 | Birds | Birds hint 1"
  tab.click("I’ve given this hint")
  tab.reload()
  expect next_hint(tab) == "2:00 | Hint 2 of 2 | Birds" and tab.is_disabled("Undo")
}

test "undo can't erase what was recorded in another tab" {
  tab = start_spring_clock()
  tab.click("Birds")
  open_tab("/").click("Order")
  expect tab.is_checked("Order") and tab.is_disabled("Undo")
}

test "a tab that missed a hint can't undo or redo its way past it" {
  tab = start_spring_clock()
  tab.click("Order")
  tab.click("Undo tick")
  wait(3m)
  while_frozen(tab, other => other.click("I’ve given this hint"))
  tab.click(each("Undo start", "Redo"))
  expect next_hint(tab) == "2:00 | Hint 2 of 2 | Birds"
  expect tab.is_disabled("Undo") and tab.is_disabled("Redo")
}

test "a new test can't be undone into the one before it" {
  tab = start_spring_clock()
  finish_test(tab)
  tab.click("Moderate")
  tab.click("Begin the test")
  expect tab.is_disabled("Undo")
}
