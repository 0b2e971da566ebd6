// What's asked before a tick is taken back.
import test_tabs { BrowserTab, css, open_tab, wait }
import ./pages {
  ask, cities, finish_test, letters, look_away, next_hint, platforms, question, shown,
  start_sample_clock, trips, while_frozen,
}

with test_tabs

const yes = "Yes, untick it"
const no = "No, keep it"

fn tick_cities_at_1_00() -> BrowserTab {
  var tab = start_sample_clock()
  look_away(edit tab, 1m)
  tab.click(cities)
  tab
}

test "a slip of the finger invents no skip, unless she says yes" {
  set_time_limit(120s)
  var tab = tick_cities_at_1_00()
  look_away(edit tab, 1m)
  tab.click(platforms)
  look_away(edit tab, 18m)
  tab.press("1")
  expect question(tab) == "Untick “{cities}”? | It was ticked at 1:00."
  is_meant = each(false, true)
  tab.click(if is_meant { yes } else { no })
  if is_meant { tab.press("1") }
  expect shown(tab, ".is-reached .standing")
    == if is_meant {
      "Reached at 20:00 | Reached at 2:00, ahead of insight 1"
    } else {
      "Reached at 1:00 | Reached at 2:00"
    }

  finish_test(tab)
  row = tab.texts(css("tbody td")).chunks(5).first_where(it => it[0] == cities)
  expect row?.get(3) == if is_meant { "20:00" } else { "1:00" }
  expect shown(tab, ".stats div:last-child dd") == if is_meant { "1" } else { "0" }
  if not is_meant {
    expect shown(tab, ".verdict") == "Unsolved after 20:00 · 5:00 working · 15:00 stuck · 0 hints"
  }
}

type Interval = work(Duration) | earlier | stop | elsewhere

test "an untick asks once the tick is a minute old on its own puzzle's clock, and no sooner" {
  set_time_limit(120s)
  var tab = tick_cities_at_1_00()
  (interval, asked_about) = each<(Interval, Text?)>(
    (:work(59s), none),
    (:work(60s), "1:00"),
    (:earlier, "0:30"),
    (:stop, none),
    (:elsewhere, none),
  )

  look_away(edit tab, if interval is :work(time) { time } else { 30s })
  if interval == :earlier { tab.click("Earlier: {cities}") }
  if interval == :stop { tab.click("Stop the clock") }
  if interval == :elsewhere { tab.click("Move the team to Birds on the Wire") }
  if interval is :stop | :elsewhere { look_away(edit tab, 10m) }
  tab.click("Move the team to Departures")
  if each(true, false) { tab.click(cities) } else { tab.press("1") }
  expect question(tab)
    == if asked_about is some(time) { "Untick “{cities}”? | It was ticked at {time}." } else { "" }
  expect tab.is_checked(cities) == (asked_about is not none)
}

test "a fresh tick is asked about only if a ticked insight builds directly on it" {
  set_time_limit(120s)
  insights = [cities, trips, platforms, letters]
  (first, second) = (each(0..4), each(0..4))
  if first == second { return }
  tab = start_sample_clock()
  for i in [first, second, first] {
    wait(10s)
    tab.click(insights[i])
  }

  asks = [(0, 2), (1, 3), (2, 3)].has((first, second))
  expect question(tab)
    == if asks { "Untick “{insights[first]}”? | It was ticked at 0:10." } else { "" }
  expect tab.is_checked(insights[first]) == asks
}

test "an untick's question stops no clock, a no changes nothing, and Undo and Redo don't put it" {
  tab = start_sample_clock()
  tab.click(cities)
  wait(1m)
  before = tab.stored(:unsent, "playtests")
  tab.click(cities)
  wait(5s)
  expect shown(tab, ".countdown") == "2:55"
  if each(true, false) { tab.click(no) } else { tab.press(each("escape", "enter")) }
  expect tab.stored(:unsent, "playtests") == before and tab.is_checked(cities)
  for control in [cities, yes, "Undo untick"] { tab.click(control) }
  expect shown(tab, ".is-reached .standing") == "Reached at 0:00"
  for keys in ["ctrl+shift+z", "ctrl+z", "ctrl+z"] { tab.press(keys) }
  expect question(tab) == "" and not tab.is_checked(cities)
}

test "a yes doesn't untick once another tab has made a change" {
  tab = start_sample_clock()
  for control in [cities, platforms, cities] { tab.click(control) }
  if each(true, false) {
    open_tab("/").click(trips)
  } else {
    while_frozen(tab, other => other.click(trips))
    tab.click(yes)
  }

  expect question(tab) == "" and tab.count(css(".is-reached")) == 3
}

test "an untick asks even in a tab that missed the tick that builds on it" {
  tab = start_sample_clock()
  tab.click(cities)
  while_frozen(tab, other => other.click(platforms))
  tab.click(cities)
  expect tab.is_visible(yes) and tab.is_checked(cities)
}

test "an untick that ends a request asks only about the tick, and Undo brings both back" {
  var tab = tick_cities_at_1_00()
  look_away(edit tab, 1m)
  ask(tab, platforms)
  wait(10s)
  tab.click(cities)
  expect question(tab) == "Untick “{cities}”? | It was ticked at 1:00."
  tab.click(yes)
  expect tab.count(css("dialog, .asked, .is-given")) == 0
  expect next_hint(tab) == "0:50 | Hint 1 of 3 | {cities}"
  tab.click("Undo untick")
  expect question(tab) == ""
  expect shown(tab, ".asked, .is-reached .standing") == "They asked | Reached at 1:00"
  expect next_hint(tab) == "Hint 1 of 3 | {platforms} | Which column haven’t you used yet?"
}
