// The page in a browser whose saved text has been damaged.
import json
import random
import test_tabs { BrowserTab, css, open_tab, wait }
import ./fixtures { aviary }
import ./pages {
  cities, clocks, finish_test, look_away, next_hint, shown, start_sample_clock_in,
  start_spring_clock, trips,
}
import ./playtest { Booking, Playtest }

with test_tabs

fn saved(tab: BrowserTab, slot: Str) -> Text {
  tab.stored(:unsent, slot) else panic("something is saved")
}

fn download(tab: BrowserTab) -> Text {
  tab.click("Download the text")
  tab.downloads().last()?.text() else panic("there's a download")
}

test "a damaged report hides no other test, and its text can be downloaded" {
  set_time_limit(120s)
  tab = open_tab("/")
  for team in ["Owls", "Foxes"] {
    start_sample_clock_in(tab, team: team)
    wait(1s)
    finish_test(tab)
  }

  start_sample_clock_in(tab, team: "Hares")
  tab.store(:unsent, "playtests", saved(tab, "playtests").replace(`"Owls"`, "7"), is_heard: false)
  tab.reload()
  tab.click("Reports")
  expect shown(tab, ".row-link") == "Hares | Foxes"
  tab.click("Moderate")
  wait(5s)
  expect clocks(tab) == "0:05 | 0:00 | 0:00, running"
  tab.click(cities)
  tab.reload()
  text = download(tab)
  expect text.starts_with(`{"booking":{"id":1,"team":7,`) and not text.contains("Foxes")
  expect tab.is_checked(cities)
}

fn text_of_test(id: Int, team: Str) -> Text {
  booking = Booking { id, team, hunt: "Spring Hunt" }
  json.encode(Playtest.begin(booking, [aviary()], 1000) else panic("there's a puzzle"))
}

type Harm = wrong_type | broken_rule | cut_short | stray_quote | zeroed

fn spoil(text: Str, harm: Harm, edit dice: random.Rng) -> Text {
  at = 1 + dice.below(text.size - 2)
  match harm {
    :wrong_type => text.replace(`"elapsed":0`, `"elapsed":"x"`)
    :broken_rule => text.replace(`"current":0`, `"current":9`)
    :cut_short => text[..at]
    :stray_quote => text[..at] + `"` + text[at..]
    :zeroed => text[..at] + "\0" + text[at + 1..]
  }
}

test "whichever test is damaged, and however, a later save keeps the others and its text" {
  set_time_limit(120s)
  (victim, harm) = (each(0, 1, 2), Harm.all[each(0..5)])
  var dice = random.new(5 * victim + Int(harm))
  var texts = [text_of_test(3, "Hares"), text_of_test(1, "Owls"), text_of_test(2, "Foxes")]
  texts[victim] = spoil(texts[victim], harm, edit dice)
  tab = open_tab("/")
  tab.store(
    :unsent,
    "playtests",
    `{"under_way":` + texts[0] + `,"finished":[` + texts[1] + "," + texts[2] + `],"begun":3}`,
  )

  expect tab.is_visible("Begin the test") == (victim == 0)
  tab.click(if victim == 0 { "Begin the test" } else { "Birds" })
  tab.reload()
  expect download(tab).contains(texts[victim])
  for report in [1, 2] {
    expect report == victim or saved(tab, "playtests").contains(texts[report])
  }
}

test "damaged text stays on offer through saves, reloads and more damage, until it's discarded" {
  set_time_limit(120s)
  slot = each("playtests", "hunt")
  tab = open_tab("/")
  spoiled = [`{"title":"Mi`, `{"under_way":7,"puzzles":7,"finished":7}`, "[]"]
  for count, text in spoiled {
    tab.store(:unsent, slot, text)
    for control in ["Edit the hunt", "Add a puzzle", "Moderate", "Rehearse"] {
      if tab.is_visible(control) { tab.click(control) }
    }

    tab.reload()
    offered = download(tab)
    expect spoiled[..count + 1].all(it => offered.contains(it))
  }

  for control in ["Discard the text…", "Cancel", "Discard the text…", "Discard"] {
    tab.click(control)
  }

  tab.reload()
  expect tab.count(css(".alert")) == 0 and shown(tab, "h1") == "Departures"
}

test "text that an earlier version of the page set aside is on offer" {
  tab = open_tab("/")
  tab.store(:unsent, each("hunt.unread", "playtests.unread"), "Owls")
  tab.reload()
  expect download(tab) == "Owls"
  for control in ["Discard the text…", "Discard"] { tab.click(control) }
  expect tab.count(css(".alert")) == 0 and tab.stored_keys(:unsent).is_empty()
}

test "a yes doesn't discard text that was damaged after the question" {
  tab = open_tab("/")
  tab.store(:unsent, "hunt", "First")
  tab.click("Discard the text…")
  tab.store(:unsent, "playtests", "Second")
  tab.click("Discard")
  expect download(tab) == "Second"
}

test "damaged text outlasts a full storage, and every tab's warning goes when it's discarded" {
  (tab, other) = (open_tab("/"), open_tab("/"))
  tab.store(:unsent, "playtests", "Owls")
  tab.set_storage_full(true)
  tab.click("Rehearse")
  expect tab.has_text(css("main"), "So would discarding")
  expect download(tab) == "Owls" and saved(tab, "playtests") == "Owls"
  tab.set_storage_full(false)
  tab.click("Try again")
  if each(false, true) { tab.click(cities) }
  expect download(other) == "Owls" and shown(other, "h1") == "Departures"
  for control in ["Discard the text…", "Discard"] { tab.click(control) }
  expect other.count(css(".alert")) == 0
}

test "on a phone, the warning's buttons go under its words and don't squeeze them" {
  set_time_limit(120s)
  tab = open_tab("/")
  tab.resize(360, 640)
  tab.store(:unsent, "hunt", "Mine")
  expect tab.bounding_box(css(".alert")).height < 150.0
  expect not tab.overflows_horizontally(css("html"))
}

fn change_first(text: Str, from: Str, to: Str) -> Text {
  (before, some(after)) = text.cut_text(from) else panic("it's in the text")
  "{before}{to}{after}"
}

test "a hunt with a misspelled field gives way to the sample, and its text is on offer" {
  set_time_limit(120s)
  var tab = open_tab("/?screen=hunt")
  tab.type("Hunt title", "Mine")
  tab.reload()
  expect shown(tab, "h1, .alert") == "Mine"
  (from, to) =
    each((`"needs":[1]`, `"neebs":[1]`), (`"puzzles"`, `"puzzlez"`), (`"hints"`, `"hinks"`))
  spoiled = change_first(saved(tab, "hunt"), from, to)
  tab.store(:unsent, "hunt", spoiled, is_heard: false)
  tab.reload()
  expect shown(tab, "h1") == "The Night Train" and download(tab) == spoiled
  start_sample_clock_in(tab)
  look_away(edit tab, 3m)
  tab.click("I’ve given this hint")
  look_away(edit tab, 1m)
  expect next_hint(tab) == "1:00 | Hint 1 of 2 | {trips}"
}

test "damaged storage is reported, and the page still works" {
  tab = start_spring_clock()
  tab.store(:unsent, "playtests", `{"under_way":7}`)
  tab.reload()
  expect tab.has_text(css(".alert"), "can’t be read")
  tab.click("Rehearse")
  expect next_hint(tab) == "3:00 | Hint 1 of 2 | Birds"
}

test "a damaged hunt and damaged tests share one warning, one download and one discard" {
  tab = open_tab("/")
  tab.store(:unsent, "hunt", "First", is_heard: false)
  tab.store(:unsent, "playtests", "Second", is_heard: false)
  tab.reload()
  expect tab.count(css(".alert")) == 1 and download(tab) == "First\n\nSecond"
  for control in ["Discard the text…", "Discard"] { tab.click(control) }
  tab.reload()
  expect tab.count(css(".alert")) == 0 and tab.is_visible("The Night Train")
}
