// What a solve, or a look at a solved puzzle, does to the clock.
import test_tabs { open_tab, wait }
import ./pages { clocks, open_sample, shown }

with test_tabs

test "work on the puzzle that's picked after a solve is counted" {
  first = open_sample()
  wait(2m)
  first.click("They solved it")
  wait(30s)
  tab = if each(false, true) { open_tab("/") } else { first }
  tab.click("Move the team to The Conductor’s Watch")
  wait(2m)
  expect clocks(tab) == "2:00 | 0:00 | 2:00, running" and shown(tab, ".countdown") == "1:00"
}

test "a look at a solved puzzle leaves the clock as it was, even after a reload" {
  tab = open_sample()
  wait(2m)
  for control in ["They solved it", "Start Birds on the Wire"] { tab.click(control) }
  wait(1m)
  is_on_break = each(false, true)
  if is_on_break { tab.click("Stop the clock") }
  tab.click("Move the team to Departures")
  wait(10s)
  tab.reload()
  tab.click("Move the team to Birds on the Wire")
  wait(2m)
  if is_on_break {
    expect clocks(tab) == "2:00 | 1:00 | 0:00, stopped"
  } else {
    expect clocks(tab) == "2:00 | 3:00 | 0:00, running" and shown(tab, ".countdown") == "1:00"
  }
}

test "the clock runs again from the moment that a solve is taken back" {
  tab = open_sample()
  wait(1m)
  tab.click("They solved it")
  wait(30s)
  tab.click("Not solved after all")
  wait(1m)
  expect clocks(tab) == "2:00 | 0:00 | 0:00, running" and shown(tab, ".countdown") == "1:00"
}
