import test_tabs { BrowserTab, css, open_tab, role, wait }
import ../pages {
  cities, next_hint, open_spring_hunt, shown, start_sample_clock_in, start_spring_clock,
}

with test_tabs

fn move_up(tab: BrowserTab, name: Str) {
  tab.press_in("Move {name}", "space")
  tab.press("up")
  tab.press("space")
}

fn rehearse(tab: BrowserTab) {
  tab.click("Moderate")
  tab.click("Rehearse")
}

test "a puzzle that the author writes is saved, and timed as it was written" {
  tab = open_spring_hunt("/?screen=hunt")
  tab.click("Add a puzzle")
  expect tab.is_focused("Puzzle title")
  tab.type("Puzzle title", "Clocks")
  tab.click("Add an insight")
  expect tab.is_focused("Insight 1")
  tab.type("Insight 1", "Times")
  tab.click("Add an insight")
  tab.type("Insight 2", "Flags")
  tab.type("Insight 2 builds on", "tim")
  tab.click(role(:option, "Times"))
  for _ in 0..2 { tab.click("Add a hint to insight 2") }
  tab.type("Text of hint 2.1", "Wave")
  tab.type("Minutes before hint 2.1", "7")
  tab.click("Moderate")
  tab.reload()
  rehearse(tab)
  tab.click("Move the team to Clocks")
  expect tab.is_visible("No hint to give")
  tab.click("Times")
  expect next_hint(tab) == "7:00 | Hint 1 of 1 | Flags"
}

test "a wait that isn't a whole number of minutes is turned down" {
  tab = open_spring_hunt("/?screen=hunt")
  tab.type("Minutes before hint 1.1", each("0", "soon", "", "1.5"))
  rehearse(tab)
  expect next_hint(tab) == "3:00 | Hint 1 of 2 | Birds"
}

test "only earlier insights are offered to build on" {
  tab = open_spring_hunt("/?screen=hunt")
  tab.press_in("Insight 2 builds on", "down")
  expect tab.texts(role(:option)) == ["Birds"]
}

test "things can be put in order, but no insight goes above its prerequisite" {
  set_time_limit(120s)
  tab = open_spring_hunt("/?screen=hunt")
  move_up(tab, "Index")
  expect tab.is_visible("An insight has to stay below those that it builds on.")
  move_up(tab, "Birds hint 2")
  move_up(tab, "Order")
  move_up(tab, "Bells")
  rehearse(tab)
  expect shown(tab, "h1") == "Bells"
  tab.click("Move the team to Aviary")
  tab.click("Jump to the next hint")
  expect shown(tab, "blockquote, .words b") == "Birds hint 2 | Order | Birds | Index | Phrase"
}

test "deleting a puzzle, an insight or a hint asks first" {
  tab = open_spring_hunt("/?screen=hunt")
  tab.click("Delete puzzle")
  tab.click("Cancel")
  for button in ["Delete insight 3", "Delete hint 1.1"] {
    tab.click(button)
    tab.click("Delete")
  }

  tab.click("Bells")
  tab.click("Delete puzzle")
  tab.click("Delete")
  rehearse(tab)
  expect tab.count(css(".picker button")) == 1
  expect next_hint(tab) == "2:00 | Hint 1 of 1 | Birds"
  expect shown(tab, ".is-locked b, .is-locked .standing") == "Phrase | Waiting for insights 1 and 2"
}

test "editing the hunt doesn't disturb a test that's under way" {
  tab = start_spring_clock()
  tab.click("Edit the hunt")
  tab.click("Delete insight 1")
  tab.click("Delete")
  wait(10s)
  tab.click("Moderate")
  expect next_hint(tab) == "2:50 | Hint 1 of 2 | Birds"
}

test "a wait is kept even if the author goes back without leaving its field" {
  tab = open_spring_hunt()
  tab.click("Edit the hunt")
  tab.type("Minutes before hint 1.1", "5")
  tab.back()
  tab.click("Rehearse")
  expect next_hint(tab) == "5:00 | Hint 1 of 2 | Birds"
}

test "a wait's field follows another tab, and keeps a slip in sight until it's left" {
  tab = open_spring_hunt("/?screen=hunt")
  other = open_tab("/?screen=hunt")
  tab.type("Minutes before hint 1.1", "12")
  tab.type("Minutes before hint 1.2", "1000")
  expect tab.value("Minutes before hint 1.2") == "1000"
  expect other.value("Minutes before hint 1.1") == "12"
  expect other.value("Minutes before hint 1.2") == "2"
}

test "a blank hint is left out of a test, and its wait goes with it" {
  tab = open_tab("/?screen=hunt")
  for hint in ["1.1", "1.2"] { tab.type("Text of hint {hint}", "") }
  start_sample_clock_in(tab)
  expect next_hint(tab) == "2:00 | Hint 1 of 1 | {cities}"
  wait(2m)
  expect shown(tab, "blockquote") == "Swap each city for its three-letter airport code."
}
