// Spells of legwork, through the page and with the sample hunt.
import test_tabs { BrowserTab, css, open_tab, wait }
import ./pages {
  cities, file_with_legwork, finish_test, look_away, next_hint, platforms, shown, staff,
  start_sample_clock, start_sample_clock_in, start_sample_clock_on_birds, trips, while_frozen,
  wind_back,
}

with test_tabs

const begin = "They’re doing legwork"
const end = "Legwork’s done"
const earlier_start = "Earlier: the start of the legwork"
const earlier_end = "Earlier: the end of the legwork"

fn do_legwork(edit tab: BrowserTab, time: Duration) {
  tab.click(begin)
  look_away(edit tab, time)
  expect next_hint(tab) == ""
  tab.click(end)
}

fn spell(tab: BrowserTab) -> Text { shown(tab, ".spell h2, .spell-length") }

test "a hint on offer goes during legwork and returns, and a breather stands still" {
  var tab = start_sample_clock()
  look_away(edit tab, 270s)
  offer = next_hint(tab)
  expect offer.starts_with("Hint 1 of 3 | {cities} | Why would")
  tab.click(begin)
  tab.press("h")
  expect next_hint(tab) == "" and tab.count(css(".is-given")) == 0
  look_away(edit tab, 5m)
  expect shown(tab, ".mood") == "Legwork" and spell(tab) == "Legwork | 5:00"
  expect tab.title() == "Legwork for 5:00 · Hint Clock"
  tab.click(end)
  expect next_hint(tab) == offer
  tab.press("h")
  wait(20s)
  do_legwork(edit tab, 2m)
  expect next_hint(tab) == "0:40 | Hint 1 of 2 | {trips}"
}

test "a spell stays open through another puzzle, a reload and ticks" {
  var tab = start_sample_clock()
  wait(1m)
  tab.click(begin)
  wait(1m)
  tab.click("Move the team to Birds on the Wire")
  look_away(edit tab, 4m)
  expect shown(tab, "blockquote") == "How many telegraph wires are there?"
  tab.reload()
  tab.click("Move the team to Departures")
  expect spell(tab) == "Legwork | 1:00"
  wait(1m)
  for insight in [cities, trips] { tab.click(insight) }
  wait(1m)
  tab.click(end)
  expect next_hint(tab) == "4:00 | Hint 1 of 3 | {platforms}"
}

test "the dial and the time within reach go on from where they stood, after the L key" {
  tab = start_sample_clock()
  wait(45s)
  tab.press("l")
  wait(30s)
  tab.click("Stop the clock")
  wait(1m)
  expect shown(tab, ".mood") == "Clock stopped" and spell(tab) == "Legwork | 0:30"
  tab.press("l")
  expect tab.attribute(css(".arc"), "stroke-dasharray") == "75.0 100"
  expect shown(tab, ".is-open .standing") == "Within reach for 0:45 | Within reach for 0:45"
}

test "a rehearsal can't jump during legwork, and afterwards jumps the rest of the wait" {
  tab = open_tab("/")
  for control in ["Rehearse", begin] { tab.click(control) }
  wait(30s)
  expect tab.is_disabled("Jump to the next hint")
  for control in [end, "Jump to the next hint"] { tab.click(control) }
  expect shown(tab, ".puzzle-time") == "3:30 | 0:00 | 0:00"
}

test "a solved puzzle has no legwork to begin" {
  tab = start_sample_clock()
  tab.click("They solved it")
  tab.press("l")
  expect not tab.is_visible(begin) and tab.is_visible("Undo solve")
}

test "Finish ends every puzzle's spell for good" {
  tab = start_sample_clock()
  for puzzle in ["Birds on the Wire", "The Conductor’s Watch"] {
    tab.click(begin)
    wait(20s)
    tab.click("Move the team to {puzzle}")
  }

  tab.click(begin)
  finish_test(tab)
  for control in ["More", "Carry on with this test"] { tab.click(control) }
  for (puzzle, left) in [
    ("Departures", "3:00"),
    ("Birds on the Wire", "4:00"),
    ("The Conductor’s Watch", "3:00"),
  ] {
    tab.click("Move the team to {puzzle}")
    expect spell(tab) == "" and shown(tab, ".countdown") == left
  }
}

test "a tab that missed the start of a spell neither gives a hint in it nor begins another" {
  var tab = start_sample_clock()
  look_away(edit tab, 3m)
  while_frozen(tab, other => other.click(begin))
  wait(10s)
  tab.click(each(begin, "I’ve given this hint"))
  expect spell(tab) == "Legwork | 0:10" and tab.count(css(".is-given")) == 0
}

fn edges(tab: BrowserTab) -> Text { shown(tab, ".edge small") }

test "a spell's start moves back as far as a hint, and winding back stops at its end" {
  var tab = start_sample_clock()
  look_away(edit tab, 3m)
  tab.click("I’ve given this hint")
  wait(50s)
  tab.click(begin)
  for start in ["3:20", "3:00"] {
    tab.click(earlier_start)
    expect edges(tab) == "Legwork began {start}"
  }

  expect not tab.is_visible(earlier_start) and not tab.is_visible(earlier_end)
  look_away(edit tab, 130s)
  for control in [end, earlier_end] { tab.click(control) }
  expect edges(tab) == "Legwork began 3:00 | Ended 5:30"
  expect next_hint(tab) == "1:30 | Hint 1 of 2 | {trips}"
  wind_back(tab, "2")
  expect shown(tab, ".puzzle-time, .countdown") == "5:30 | 0:00 | 0:00 | 2:00"
}

test "a spell that a solve ended can be moved, as far as the spell before it and its own start" {
  var tab = start_sample_clock()
  do_legwork(edit tab, 20s)
  wait(10s)
  tab.click(begin)
  wait(10s)
  for control in ["They solved it", earlier_start, earlier_end] { tab.click(control) }
  expect edges(tab) == "Legwork began 0:20 | Ended 0:20" and tab.count(css(".edge button")) == 0
  tab.click("Undo earlier end")
  expect edges(tab) == "Legwork began 0:20 | Ended 0:40"
}

// The reminder has to come in the next second, and the spell has to go on.
fn await_reminder(tab: BrowserTab) {
  expect not tab.is_visible("Still doing legwork?") and tab.title().starts_with("Legwork for")
  wait(1s)
  expect shown(tab, ".mood, .still") == "Legwork | Still doing legwork?" and next_hint(tab) == ""
  expect tab.title() == "Still doing legwork? · Hint Clock"
}

test "twenty minutes of legwork bring a reminder, but no hint, and count as working" {
  set_time_limit(120s)
  var tab = start_sample_clock_on_birds()
  wait(1m)
  tab.click(staff)
  wait(1m)
  tab.click(begin)
  look_away(edit tab, 599s)
  await_reminder(tab)
  look_away(edit tab, 10m)
  expect spell(tab) == "Legwork | 20:00" and next_hint(tab) == ""
  tab.click(end)
  expect next_hint(tab) == "2:00 | Hint 1 of 2 | The curled cat is a bass clef"
  look_away(edit tab, 4m)
  tab.click("They solved it")
  finish_test(tab)
  expect shown(tab, ".working dd, .stuck dd") == "25:00 96% | of which 20:00 is legwork | 1:00 4%"
  expect shown(tab, ".verdict")
    == "Solved in 26:00 · 25:00 working, of which 20:00 is legwork · 1:00 stuck · 0 hints"
  expect shown(tab, ".is-legwork") == "2:00 Legwork, lasting 20:00"
  expect tab.texts(css("tbody td")).chunks(5).map(row => "{row[0]}, {row[3]}")
    == ["The curled cat is a bass clef, 5:00", "The note names spell a word, 5:00", "{staff}, 1:00"]
}

test "the author's legwork brings a reminder after its own minutes, and a solve ends it for good" {
  set_time_limit(120s)
  var tab = start_sample_clock_on_birds(file: file_with_legwork())
  wait(1m)
  tab.click(staff)
  expect shown(tab, ".spell-name") == "Name the notes"
  look_away(edit tab, 299s)
  await_reminder(tab)
  look_away(edit tab, 3m)
  for control in ["They solved it", "Not solved after all"] { tab.click(control) }
  expect spell(tab) == "" and shown(tab, ".countdown") == "3:00"
  finish_test(tab)
  listed = "1:00 Legwork: Name the notes, lasting 8:00 against 5:00 expected"
  expect shown(tab, ".stuck dd") == "0:00 0%"
  tab.click("Copy as text")
  copied = tab.copied() else panic("it was just copied")
  expect copied.contains("9:00 working, of which 8:00 is legwork · 0:00 stuck")
  expect copied.contains("- 1:00 Reached: {staff}\n- {listed}\n")
  tab.set_printing(true)
  expect shown(tab, ".is-legwork") == listed
}

test "the two minutes after “They’re close” stand still, for hints and for being stuck" {
  set_time_limit(120s)
  var tab = start_sample_clock()
  look_away(edit tab, 3m)
  tab.click("They’re close: wait 2 minutes")
  wait(1m)
  do_legwork(edit tab, 10m)
  expect next_hint(tab) == "1:00 | Hint 1 of 3 | {cities}"
  look_away(edit tab, 2m)
  finish_test(tab)
  expect shown(tab, ".working dd, .stuck dd") == "15:00 94% | of which 10:00 is legwork | 1:00 6%"
}

test "a spell of no length leaves no trace in the report" {
  set_time_limit(120s)
  var screens = List<Text>()
  for presses in [0, 2] {
    tab = open_tab("/", browser: "{presses}")
    start_sample_clock_in(tab)
    wait(10s)
    for _ in 0..presses { tab.press("l") }
    wait(10s)
    finish_test(tab)
    tab.click("The timeline in words")
    screens.push(shown(tab, "main > .stack"))
  }

  expect screens[0] == screens[1] and screens[0].contains("Working from 0:00 to 0:20")
  expect not screens[0].lower_ascii().contains("legwork")
}

test "a tick begins the author's legwork, an untick ends it, and Undo takes back both" {
  tab = start_sample_clock_on_birds(file: file_with_legwork())
  wait(1m)
  tab.click(staff)
  wait(20s)
  tab.click(staff)
  expect shown(tab, ".spell, .countdown") == "3:00"
  wait(10s)
  tab.click("Undo untick")
  expect tab.is_checked(staff)
  expect shown(tab, ".mood, .spell-name, .spell-length") == "Legwork | Name the notes | 0:30"
  tab.click("Undo tick")
  expect tab.count(css("dialog")) == 0 and not tab.is_checked(staff)
  expect shown(tab, ".spell, .edges, .countdown") == "2:30"
}
