// What's asked when a press would end a request whose hint may have been read out.
import test_tabs { BrowserTab, css, open_tab, wait }
import ./pages {
  ask, cities, finish_test, letters, look_away, next_hint, question, shown, start_sample_clock,
  start_sample_clock_in, trips, trips_hint, while_frozen,
}

with test_tabs

const yes = "Yes, I gave it"
const no = "No, I didn’t"

// They asked at 1:00, and it's now 1:10.
fn ask_about_trips() -> BrowserTab {
  var tab = start_sample_clock()
  look_away(edit tab, 1m)
  ask(tab, trips)
  wait(10s)
  tab
}

test "ticking the insight that they asked about asks whether its hint was given" {
  set_time_limit(120s)
  tab = ask_about_trips()
  tab.click(trips)
  expect question(tab)
    == "Did you give this hint? | Hint 1 of 2 for “{trips}”: “Do any of the cities turn up twice?”"
  tab.click("Cancel")
  expect not tab.is_checked(trips) and next_hint(tab) == trips_hint
  tab.press("2")
  (answer, hints, outcome, diary) = each(
    (
      yes,
      "1 | of which 1 was asked for",
      "Reached with help",
      "1:10 Hint, asked for: “Do any of the cities turn up twice?” | 1:10 Reached: {trips}",
    ),
    (no, "0", "Reached unaided", "1:10 Reached: {trips}"),
  )

  tab.click(answer)
  expect tab.is_checked(trips) and next_hint(tab) == "1:50 | Hint 1 of 3 | {cities}"
  finish_test(tab)
  tab.click("Everything that happened")
  expect shown(tab, ".hints dd") == hints and shown(tab, ".diary li") == diary
  expect tab.texts(css("tbody td")).chunks(5).any(row => row[0] == trips and row[2] == outcome)
}

test "a solve asks whether an asked-for hint was given, and happens at the time of the answer" {
  set_time_limit(120s)
  tab = ask_about_trips()
  tab.click("They solved it")
  wait(5s)
  (answer, hints) = each((yes, "1 hint, of which 1 was asked for"), (no, "0 hints"))
  tab.click(answer)
  finish_test(tab)
  expect shown(tab, ".verdict") == "Solved in 1:15 · 1:15 working · 0:00 stuck · {hints}"
}

type Offer = asked_for | not_asked_for | sealed

test "only its tick or a solve asks whether a hint was given, and only if it's asked for and on offer" {
  set_time_limit(120s)
  var tab = start_sample_clock()
  offer = each(Offer.asked_for, :not_asked_for, :sealed)
  look_away(edit tab, if offer == :not_asked_for { 190s } else { 1m })
  if offer == :sealed { tab.press("l") }
  if offer != :not_asked_for { ask(tab, trips) }
  control = each(
    cities,
    trips,
    letters,
    "They solved it",
    "They asked: {cities}",
    if offer == :not_asked_for { "I’ve given this hint" } else { "Never mind" },
    if offer == :sealed { "Legwork’s done" } else { "They’re doing legwork" },
    "Stop the clock",
    "Move the team to Birds on the Wire",
  )

  before = tab.stored(:unsent, "playtests")
  tab.click(control)
  asks = offer == :asked_for and (control == trips or control == "They solved it")
  expect (tab.count(css("dialog")) == 1) == asks
  expect (tab.stored(:unsent, "playtests") == before) == asks
  if offer == :asked_for and control == cities { expect next_hint(tab) == trips_hint }
}

test "“Yes, I gave it” is two presses for Undo, which puts only its own question, as Redo does" {
  tab = ask_about_trips()
  for control in [trips, yes, "Undo tick"] { tab.click(control) }
  expect not tab.is_checked(trips) and tab.count(css(".is-given")) == 1
  for control in ["Undo hint", "Undo it", trips, no, "Undo tick", "Redo"] { tab.click(control) }
  expect tab.is_checked(trips) and tab.count(css("dialog, .is-given")) == 0
}

test "another tab's change withdraws “Did you give this hint?”, even in a tab that missed it" {
  tab = ask_about_trips()
  tab.click(trips)
  if each(true, false) {
    open_tab("/").click(cities)
  } else {
    while_frozen(tab, other => other.click(cities))
    tab.click(each(yes, no))
  }

  expect tab.count(css("dialog, .is-given")) == 0 and shown(tab, ".is-reached b") == cities
  expect next_hint(tab) == trips_hint
}

test "a tab that missed a request still asks about its hint, and no key answers by accident" {
  tab = start_sample_clock()
  while_frozen(tab, other => ask(other, trips))
  for keys in ["2", "2", "h", "ctrl+z"] { tab.press(keys) }
  expect tab.is_visible("Did you give this hint?")
  tab.press("enter")
  expect tab.count(css("dialog, .is-given, .is-reached")) == 0 and next_hint(tab) == trips_hint
}

test "“Yes, I gave it” puts the hint, the tick and its legwork at the time of the answer" {
  set_time_limit(120s)
  var tab = open_tab("/?screen=hunt")
  tab.click("Add legwork to insight 1")
  start_sample_clock_in(tab)
  look_away(edit tab, 1m)
  ask(tab, cities)
  wait(10s)
  tab.click(cities)
  wait(5s)
  tab.click(yes)
  expect shown(tab, ".edge small, .is-hint .when, .is-insight .when")
    == "Legwork began 1:15 | 1:15 | 1:15"
  look_away(edit tab, 2m)
  tab.click("Legwork’s done")
  expect next_hint(tab) == "3:45 | Hint 1 of 2 | {trips}"
  finish_test(tab)
  expect shown(tab, ".verdict")
    == "Unsolved after 3:15 · 3:15 working, of which 2:00 is legwork · 0:00 stuck · 1 hint, of which 1 was asked for"
}
