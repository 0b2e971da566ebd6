// When Undo and Redo ask first.
import test_tabs { BrowserTab, css, wait }
import ./pages { clocks, next_hint, open_sample, shown }

with test_tabs

const chain = "The trips chain into one journey"

fn question(tab: BrowserTab) -> Text { shown(tab, "dialog li") }

test "undoing a break asks first, and declining keeps the history" {
  tab = open_sample()
  wait(1m)
  tab.click(chain)
  wait(1m)
  tab.click("Stop the clock")
  wait(30m)
  for control in ["Start the clock", "Undo start"] { tab.click(control) }
  expect question(tab) == "" and clocks(tab) == "2:00 | 0:00 | 0:00, stopped"
  tab.click("Undo stop")
  expect question(tab) == "Departures gains 30:00."
  tab.click("Cancel")
  expect clocks(tab) == "2:00 | 0:00 | 0:00, stopped" and tab.is_checked(chain)
  expect tab.is_enabled("Redo")
  tab.press("ctrl+z")
  tab.click("Undo it")
  expect clocks(tab) == "32:00 | 0:00 | 0:00, running" and tab.count(css("dialog")) == 0
}

test "Undo asks about a minute, but not about 59 seconds" {
  tab = open_sample()
  wait(1m)
  tab.click("Stop the clock")
  (pause, asked, after) = each(
    (59s, "", "1:59 | 0:00 | 0:00, running"),
    (60s, "Departures gains 1:00.", "1:00 | 0:00 | 0:00, stopped"),
  )

  wait(pause)
  tab.click("Undo stop")
  expect question(tab) == asked and clocks(tab) == after
}

test "undoing a given hint asks first" {
  tab = open_sample()
  wait(3m)
  tab.click("I’ve given this hint")
  wait(1m)
  tab.click("Undo hint")
  expect question(tab)
    == "Hint 1 of 3 for “The cities stand for airport codes” is taken back: “Why would a railway board list cities that no train could reach?”"
  tab.click("Cancel")
  expect next_hint(tab) == "1:00 | Hint 1 of 2 | {chain}"
  for control in ["Undo hint", "Undo it"] { tab.click(control) }
  expect next_hint(tab).starts_with("Hint 1 of 3 | The cities stand for airport codes | Why")
}
