// Asking for a hint, through the page and with the sample hunt.
import test_tabs { BrowserTab, css, open_blank_tab, open_tab, wait }
import ./pages {
  ask, cities, cities_hint, clocks, finish_test, letters, look_away, next_hint, platforms, shown,
  staff, start_sample_clock, start_sample_clock_in, start_sample_clock_on_birds, trips, trips_hint,
  while_frozen,
}

with test_tabs

const given = "I’ve given this hint"
const close = "They’re close: wait 2 minutes"

fn panel(tab: BrowserTab) -> Text {
  shown(tab, ".asked, .countdown, .hint-number, .subject, blockquote")
}

test "a hint that they ask for comes at once, and later waits run from when it's given" {
  var tab = start_sample_clock()
  look_away(edit tab, 1m)
  ask(tab, trips)
  expect panel(tab) == "They asked | {trips_hint}"
  expect shown(tab, ".choices button") == "{given} | Never mind"
  wait(10s)
  tab.click(given)
  expect panel(tab) == "1:50 | Hint 1 of 3 | {cities}"
  look_away(edit tab, 110s)
  expect panel(tab) == cities_hint
  tab.click(given)
  expect panel(tab) == "1:10 | Hint 2 of 2 | {trips}"
}

test "asking doesn't wait for the minute between hints, and stops when they run out" {
  var tab = start_sample_clock()
  look_away(edit tab, 3m)
  tab.click(given)
  wait(20s)
  ask(tab, cities)
  expect panel(tab).starts_with("They asked | Hint 2 of 3 | {cities} | How would")
  tab.press("h")
  wait(10s)
  ask(tab, cities)
  expect panel(tab).starts_with("They asked | Hint 3 of 3 | {cities} | Swap each")
  tab.click(given)
  expect not tab.is_visible("They asked: {cities}")
  expect panel(tab) == "1:30 | Hint 1 of 2 | {trips}"
}

test "a request takes another hint's place, and “Never mind” leaves no trace of it" {
  set_time_limit(120s)
  var tab = start_sample_clock()
  look_away(edit tab, 210s)
  ask(tab, trips)
  tab.press("w")
  expect panel(tab) == "They asked | {trips_hint}" and tab.is_visible("Undo request")
  wait(10s)
  tab.click("Never mind")
  expect panel(tab) == cities_hint and tab.is_visible(close)
  finish_test(tab)
  expect shown(tab, ".verdict") == "Unsolved after 3:40 · 3:40 working · 0:00 stuck · 0 hints"
  tab.click("The timeline in words")
  expect not tab.screen().lower_ascii().contains("ask")
}

test "a second request replaces the first, and lasts through a break, a reload and another puzzle" {
  (times, seats) = ("Every witness mentions a time", "The witnesses can be seated in order")
  var tab = start_sample_clock()
  tab.click("Move the team to The Conductor’s Watch")
  look_away(edit tab, 1m)
  for insight in [times, seats] { ask(tab, insight) }
  expect tab.attribute(css(".ask[aria-pressed=true]"), "aria-label") == "They asked: {seats}"
  tab.click("Stop the clock")
  tab.reload()
  tab.click("Move the team to Departures")
  expect panel(tab) == "3:00 | Hint 1 of 3 | {cities}"
  tab.click("Move the team to The Conductor’s Watch")
  expect panel(tab)
    == "They asked | Hint 1 of 2 | {seats} | Each witness complains about a neighbor."
  tab.click(given)
  expect panel(tab) == "2:00 | Hint 1 of 2 | {times}"
}

test "Undo asks before it takes back a hint that they asked for, but not the request" {
  var tab = start_sample_clock()
  look_away(edit tab, 1m)
  for _ in 0..2 { ask(tab, trips) }
  tab.click(given)
  wait(10s)
  tab.click("Undo hint")
  expect shown(tab, "dialog li")
    == "Hint 1 of 2 for “{trips}” is taken back: “Do any of the cities turn up twice?”"
  tab.click("Undo it")
  expect panel(tab) == "They asked | {trips_hint}"
  tab.click("Undo request")
  expect tab.count(css("dialog li")) == 0 and panel(tab) == "1:50 | Hint 1 of 3 | {cities}"
  tab.click("Redo")
  expect panel(tab) == "They asked | {trips_hint}"
}

test "only an insight that could have a hint has the button" {
  tab = start_sample_clock()
  expect tab.count(css(".ask")) == 2 and not tab.is_visible("They asked: {platforms}")
  ask(tab, cities)
  for control in [cities, "No, I didn’t"] { tab.click(control) }
  expect panel(tab) == "4:00 | Hint 1 of 3 | {platforms}"
  expect tab.count(css(".ask")) == 2 and tab.is_visible("They asked: {platforms}")
  tab.click(each(letters, "They solved it"))
  expect tab.count(css(".ask")) == 0
}

test "a request's hint stays sealed during legwork" {
  tab = start_sample_clock()
  tab.press("l")
  ask(tab, cities)
  tab.click("Never mind")
  expect panel(tab) == ""
  ask(tab, trips)
  tab.press("h")
  expect shown(tab, ".sealed") == "They asked about “{trips}”."
  expect next_hint(tab) == "" and tab.count(css(".is-given")) == 0
  tab.press("l")
  expect panel(tab) == "They asked | {trips_hint}"
}

test "Finish ends every puzzle's request" {
  set_time_limit(120s)
  tab = start_sample_clock()
  ask(tab, trips)
  tab.click("Move the team to Birds on the Wire")
  finish_test(tab)
  for control in ["More", "Carry on with this test", "Move the team to Departures"] {
    tab.click(control)
  }

  expect panel(tab) == "3:00 | Hint 1 of 3 | {cities}"
}

test "a tab that missed a request doesn't give, hold or drop another hint in its place" {
  var tab = start_sample_clock()
  look_away(edit tab, 3m)
  control = each(given, close, "Never mind")
  if control == "Never mind" { ask(tab, cities) }
  while_frozen(tab, other => ask(other, trips))
  tab.click(control)
  expect panel(tab) == "They asked | {trips_hint}"
  tab.click("Never mind")
  expect panel(tab) == cities_hint
}

test "a tab that missed a tick can't ask about that insight" {
  tab = start_sample_clock()
  while_frozen(tab, other => other.click(trips))
  ask(tab, trips)
  tab.click(trips)
  expect panel(tab) == "3:00 | Hint 1 of 3 | {cities}"
}

test "a rehearsal can't jump past a request, even in a tab that missed it" {
  tab = open_tab("/")
  tab.click("Rehearse")
  while_frozen(tab, other => ask(other, trips))
  tab.click("Jump to the next hint")
  expect clocks(tab).starts_with("0:00") and tab.is_disabled("Jump to the next hint")
}

test "on a phone the button is big, a near miss ticks nothing, and the hint comes into sight" {
  set_time_limit(120s)
  tab = open_blank_tab()
  tab.resize(360, 640)
  tab.add_touch_screen()
  tab.visit("/")
  start_sample_clock_in(tab)
  tab.scroll_by(css("html"), 0, 2000)
  expect tab.bounding_box(css(".face")).y < 0.0
  box = tab.bounding_box("They asked: {trips}")
  expect box.width >= 44.0 and box.height >= 44.0
  (x, y) = each((20.0, 20.0), (20.0, -10.0), (box.width + 20.0, box.height + 10.0))
  tab.finger_down("They asked: {trips}", x, y)
  tab.finger_up()
  expect panel(tab) == "They asked | {trips_hint}" and not tab.is_checked(trips)
  (header, face) = (tab.bounding_box(css(".shell > header")), tab.bounding_box(css(".face")))
  expect header.y + header.height <= face.y
  expect face.y + face.height <= tab.bounding_box(css("nav")).y
  expect not tab.overflows_horizontally(css("html"))
}

test "asking doesn't wait after “They’re close”, whose two minutes go on" {
  set_time_limit(120s)
  var tab = start_sample_clock()
  look_away(edit tab, 3m)
  tab.click(close)
  wait(30s)
  ask(tab, trips)
  tab.click(given)
  expect panel(tab) == "1:30 | Hint 1 of 3 | {cities}"
  look_away(edit tab, 150s)
  finish_test(tab)
  expect shown(tab, ".working dd, .stuck dd, .hints dd")
    == "5:00 83% | 1:00 17% | 1 | of which 1 was asked for"
  expect shown(tab, ".verdict")
    == "Unsolved after 6:00 · 5:00 working · 1:00 stuck · 1 hint, of which 1 was asked for"
}

test "the report marks the hint that they asked for, and not the other" {
  set_time_limit(120s)
  var tab = start_sample_clock_on_birds()
  look_away(edit tab, 1m)
  ask(tab, staff)
  tab.click(given)
  look_away(edit tab, 1m)
  tab.click(staff)
  look_away(edit tab, 3m)
  tab.click(given)
  wait(30s)
  finish_test(tab)
  verdict = "Unsolved after 5:30 · 5:30 working · 0:00 stuck · 2 hints, of which 1 was asked for"
  expect shown(tab, ".hints dd, .verdict") == "2 | of which 1 was asked for | {verdict}"
  expect tab.texts(css("tbody td"))
    .chunks(5)
    .any(row => row[0] == staff and row[2] == "Reached with help")
  first = "1:00 Hint, asked for: “How many telegraph wires are there?”"
  second = "5:00 Hint: “Is there anything in the picture that isn’t a bird?”"
  for summary in ["The timeline in words", "Everything that happened"] { tab.click(summary) }
  expect shown(tab, ".is-hint") == "{first} | {second}"
  expect tab.texts(css(".in-words li"))[1..3] == [
    "{staff}: Within reach from 0:00 to 2:00 · Hint 1 at 1:00, asked for · Reached at 2:00",
    "The curled cat is a bass clef: Within reach from 2:00 to 5:30 · Hint 1 at 5:00",
  ]

  tab.click("Copy as text")
  copied = tab.copied() else panic("it was just copied")
  expect copied.contains("{verdict}\n- {first}\n- 2:00 Reached: {staff}\n- {second}\n")
}

test "a hint counts as asked for if it was due anyway, or if its clock never started" {
  set_time_limit(120s)
  var tab = start_sample_clock()
  look_away(edit tab, 3m)
  ask(tab, cities)
  for control in [given, "Stop the clock", "Move the team to Birds on the Wire"] {
    tab.click(control)
  }

  ask(tab, staff)
  tab.click(given)
  finish_test(tab)
  expect shown(tab, ".hints dd") == "2 | of which 2 were asked for"
  expect tab.texts(css(".verdict")) == [
    "Unsolved after 3:00 · 3:00 working · 0:00 stuck · 1 hint, of which 1 was asked for",
    "Unsolved after 0:00 · 0:00 working · 0:00 stuck · 1 hint, of which 1 was asked for",
  ]
}
