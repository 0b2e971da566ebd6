// What a solve, or a look at a solved puzzle, does to the clock.
import test_tabs { css, open_tab, wait }
import ./pages { clocks, finish_test, shown, start_sample_clock }

with test_tabs

test "work on the puzzle that's picked after a solve is counted" {
  first = start_sample_clock()
  wait(2m)
  first.click("They solved it")
  wait(30s)
  tab = if each(false, true) { open_tab("/") } else { first }
  tab.click("Move the team to The Conductor’s Watch")
  wait(2m)
  expect clocks(tab) == "2:00 | 0:00 | 2:00, running" and shown(tab, ".countdown") == "1:00"
}

test "a look at a solved puzzle leaves the clock as it was, even after a reload" {
  tab = start_sample_clock()
  wait(2m)
  for control in ["They solved it", "Start Birds on the Wire"] { tab.click(control) }
  wait(1m)
  is_on_break = each(false, true)
  if is_on_break { tab.click("Stop the clock") }
  tab.click("Move the team to Departures")
  wait(10s)
  tab.reload()
  tab.click("Move the team to Birds on the Wire")
  wait(2m)
  if is_on_break {
    expect clocks(tab) == "2:00 | 1:00 | 0:00, stopped"
  } else {
    expect clocks(tab) == "2:00 | 3:00 | 0:00, running" and shown(tab, ".countdown") == "1:00"
  }
}

test "the clock runs again from the moment that a solve is taken back" {
  tab = start_sample_clock()
  wait(1m)
  tab.click("They solved it")
  wait(30s)
  tab.click("Not solved after all")
  wait(1m)
  expect clocks(tab) == "2:00 | 0:00 | 0:00, running" and shown(tab, ".countdown") == "1:00"
}

type Stop = never_started | button | key_after_solve | finish | older_save

test "a stopped clock stays stopped through solves and picks, until the next puzzle is started" {
  set_time_limit(120s)
  tab = open_tab("/")
  tab.click("Begin the test")
  stop = each(Stop.never_started, :button, :key_after_solve, :finish, :older_save)
  if stop != :never_started { tab.click("Start the clock") }
  if stop == :button { tab.click("Stop the clock") }
  tab.click("They solved it")
  expect tab.has_text(css(".panel"), "runs again") == (stop is not :never_started | :button)
  match stop {
    :never_started | :button | :key_after_solve => tab.press("s")
    :finish => {
      finish_test(tab)
      for control in ["More", "Carry on with this test"] { tab.click(control) }
    }
    :older_save => {
      saved = tab.stored(:unsent, "playtests") else panic("a test is under way")
      tab.store(:unsent, "playtests", saved.replace(`"is_suspended":true,`, ""))
    }
  }

  for control in [
    "Move the team to Birds on the Wire",
    "Move the team to Departures",
    "Not solved after all",
    "They solved it",
  ] {
    tab.click(control)
    wait(5s)
    expect clocks(tab) == "0:00 | 0:00 | 0:00, stopped"
  }

  tab.click("Start Birds on the Wire")
  wait(5s)
  expect clocks(tab) == "0:00 | 0:05 | 0:00, running"
}
