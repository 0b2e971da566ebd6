// What the page tests share. They use the sample hunt, or the Spring Hunt, which has shorter names.
import json
import test_tabs { BrowserTab, css, open_tab, wait }
import ./fixtures { add, aviary }
import ./hunt { Hunt }
import ./puzzle { Puzzle }

// The insights of Departures, which is the sample hunt's first puzzle.
pub const cities = "The cities stand for airport codes"
pub const trips = "The trips chain into one journey"
pub const platforms = "Each platform picks a letter"
pub const letters = "The letters read in journey order"

// The first insight of Birds on the Wire, which is its second.
pub const staff = "The five wires are a musical staff"

// What `next_hint` reads while an insight's first hint is on offer.
pub const cities_hint =
  "Hint 1 of 3 | {cities} | Why would a railway board list cities that no train could reach?"

pub const trips_hint = "Hint 1 of 2 | {trips} | Do any of the cities turn up twice?"

// The Spring Hunt has the Aviary, and then Bells, whose one insight has a hint after 10 minutes.
pub fn open_spring_hunt(address: Str = "/") -> BrowserTab {
  var bells = Puzzle(2)
  bells.title = "Bells"
  add(edit bells, "Morse", [], [10])
  tab = open_tab(address)
  tab.store(:unsent, "hunt", json.encode(Hunt { title: "Spring Hunt", puzzles: [aviary(), bells] }))
  tab
}

// Begins a test of the Spring Hunt, and starts the clock on the Aviary.
pub fn start_spring_clock() -> BrowserTab {
  tab = open_spring_hunt()
  tab.type("Who’s solving?", "Owls")
  tab.click("Begin the test")
  tab.click("Start the clock")
  tab
}

// Begins a test of the sample hunt in a tab that's open, and starts the clock on Departures.
pub fn start_sample_clock_in(tab: BrowserTab, team: Str = "Owls") {
  tab.click("Moderate")
  tab.type("Who’s solving?", team)
  tab.click("Begin the test")
  tab.click("Start the clock")
}

pub fn start_sample_clock() -> BrowserTab {
  tab = open_tab("/")
  start_sample_clock_in(tab)
  tab
}

// Begins a test of the sample hunt, or of this file, and starts the clock on Birds on the Wire.
pub fn start_sample_clock_on_birds(file: Str? = none) -> BrowserTab {
  tab = open_tab("/?screen=hunt")
  if file is some(text) { choose_file(tab, text) }
  for control in [
    "Moderate",
    "Begin the test",
    "Move the team to Birds on the Wire",
    "Start the clock",
  ] {
    tab.click(control)
  }

  tab
}

pub fn choose_file(tab: BrowserTab, contents: [u8]) {
  tab.add_file("hunt.json", "application/json", contents)
  tab.type(css("input[type=file]"), "hunt.json")
}

// The file of the sample hunt, in which the first insight of Birds on the Wire has been given
// legwork.
pub fn file_with_legwork() -> Text {
  author = open_tab("/?screen=hunt", browser: "author")
  for control in ["Birds on the Wire", "Add legwork to insight 1"] { author.click(control) }
  author.type("Name of the legwork for insight 1", "Name the notes")
  author.type("Minutes of legwork for insight 1", "5")
  author.click("Download")
  file = author.downloads()[0].body.utf8_lossy()
  author.close()
  file
}

// Each puzzle's clock, and whether one of them is running.
pub fn clocks(tab: BrowserTab) -> Text {
  state = if tab.count(css(".picker .running")) == 0 { "stopped" } else { "running" }
  "{shown(tab, ".puzzle-time")}, {state}"
}

pub fn shown(tab: BrowserTab, selector: Str) -> Text { tab.texts(css(selector)).join(" | ") }

pub fn next_hint(tab: BrowserTab) -> Text {
  shown(tab, ".countdown, .hint-number, .subject, blockquote")
}

// The heading and the words of the question that's open, if there is one.
pub fn question(tab: BrowserTab) -> Text { shown(tab, "dialog h2, dialog p, dialog li") }

pub fn ask(tab: BrowserTab, insight: Str) { tab.click("They asked: {insight}") }

// Opens the dialog for winding the clock back, and fills it in.
pub fn prepare_wind_back(tab: BrowserTab, minutes: Str) {
  for control in ["More", "Wind the clock back…"] { tab.click(control) }
  tab.type("Minutes to take off", minutes)
}

pub fn wind_back(tab: BrowserTab, minutes: Str) {
  prepare_wind_back(tab, minutes)
  tab.click("Wind back")
}

pub fn finish_test(tab: BrowserTab) {
  tab.click("Finish")
  tab.click("Finish and see the report")
}

// A tab that's frozen, or in the back/forward cache, doesn't hear of what another tab saves. Here
// the other is in a browser of its own, and its save is slipped into this one's storage.
pub fn while_frozen(tab: BrowserTab, work: fn(BrowserTab), slot: Str = "playtests") {
  other = open_tab("/", browser: "other")
  other.store(:unsent, slot, tab.stored(:unsent, slot))
  work(other)
  tab.store(:unsent, slot, other.stored(:unsent, slot), is_heard: false)
}

// A long wait is much quicker while the page isn't there to draw each second of it.
pub fn look_away(edit tab: BrowserTab, time: Duration) {
  tab.close()
  wait(time)
  tab = open_tab("/")
}

// The Aviary takes 1,000 seconds. The team is stuck from 360, when Order is overdue too, until it
// skips to Index at 500, and again from 800, when Phrase has had the usual five minutes.
pub fn run_whole_spring_test() -> BrowserTab {
  var tab = start_spring_clock()
  look_away(edit tab, 200s)
  tab.click("I’ve given this hint")
  look_away(edit tab, 50s)
  tab.click("Birds")
  tab.type("Note for the author", "Loved the owl")
  tab.click("Add note")
  tab.click("Move the team to Bells")
  look_away(edit tab, 90s)
  tab.click("Morse")
  tab.click("Move the team to Aviary")
  tab.click("Stop the clock")
  look_away(edit tab, 15m)
  tab.click("Start the clock")
  look_away(edit tab, 250s)
  tab.click("Index")
  look_away(edit tab, 500s)
  tab.click("They solved it")
  finish_test(tab)
  tab
}
