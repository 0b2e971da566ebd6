// One tab's save fails, and another tab saves before it's tried again.
import test_tabs { BrowserTab, css, open_tab, wait }
import ./pages {
  cities, clocks, finish_test, open_spring_hunt, shown, start_sample_clock, start_sample_clock_in,
  start_spring_clock, trips,
}

with test_tabs

type Work = test | hunt | note

// Each tab signs its work with the name of an insight.
fn sign(tab: BrowserTab, work: Work, name: Str) {
  tab.click(if work == :hunt { "Edit the hunt" } else { "Moderate" })
  match work {
    :hunt => tab.type("Hunt title", name)
    :note => tab.type("Note for the author", name)
    :test => if tab.is_visible("Begin the test") {
      tab.type("Who’s solving?", name)
      tab.click("Begin the test")
    } else {
      tab.click(name)
    }
  }
}

fn is_signed(tab: BrowserTab, work: Work, name: Str) -> Bool {
  tab.visit(if work == :hunt { "/?screen=hunt" } else { "/" })
  match work {
    :hunt => tab.value("Hunt title") == name
    :note => tab.value("Note for the author").contains(name)
    :test => tab.is_checked(name) or shown(tab, "hgroup p").starts_with(name)
  }
}

test "each tab's work is kept, unless it clashes and the moderator chooses the other's" {
  set_time_limit(120s)
  (mine, theirs) = (Work.all[each(0..3)], Work.all[each(0..3)])
  is_under_way = mine == :note or theirs == :note or each(true, false)
  tab = if is_under_way { start_spring_clock() } else { open_spring_hunt() }
  other = open_tab("/")
  tab.set_storage_full(true)
  sign(tab, mine, "Birds")
  tab.set_storage_full(false)
  sign(other, theirs, "Order")
  tab.click("Try again")
  var keeps_mine = true, keeps_theirs = true
  if mine == theirs and mine != :note {
    tab.press("escape")
    expect tab.has_text(css("main"), "isn’t saved") and is_signed(other, theirs, "Order")
    tab.click("Try again")
    (keeps_mine, keeps_theirs) = each((true, false), (false, true))
    tab.click(if keeps_mine { "Keep this tab’s" } else { "Keep the other tab’s" })
  }

  expect tab.count(css("dialog, .alert.warning")) == 0
  expect is_signed(other, mine, "Birds") == keeps_mine
  expect is_signed(other, theirs, "Order") == keeps_theirs
}

test "a choice doesn't throw away what the other tab has done since the question" {
  work = each(Work.test, :hunt)
  tab = start_spring_clock()
  other = open_tab("/")
  tab.set_storage_full(true)
  sign(tab, work, "Birds")
  tab.set_storage_full(false)
  sign(other, work, "Order")
  tab.click("Try again")
  sign(other, work, "Index")
  tab.click("Keep this tab’s")
  expect shown(tab, "dialog li")
    == if work == :test {
      "This tab: Owls, under way at 0:00, with 0 solves, 1 tick, 0 hints and 0 notes"
        + " | The other tab: Owls, under way at 0:00, with 0 solves, 2 ticks, 0 hints and 0 notes"
    } else {
      "This tab: Birds, with 2 puzzles, 5 insights and 6 hints"
        + " | The other tab: Index, with 2 puzzles, 5 insights and 6 hints"
    }

  expect is_signed(other, work, "Index")
}

test "a choice that's made before there's room is kept, and Undo doesn't go back past it" {
  tab = start_spring_clock()
  other = open_tab("/")
  tab.set_storage_full(true)
  sign(tab, :test, "Birds")
  tab.set_storage_full(false)
  sign(other, :test, "Order")
  tab.set_storage_full(true)
  for control in ["Try again", "Keep the other tab’s"] { tab.click(control) }
  expect tab.is_disabled("Undo")
  tab.click("Index")
  expect tab.has_text(css("main"), "isn’t saved")
  tab.set_storage_full(false)
  tab.click("Try again")
  expect tab.count(css("dialog, .alert.warning")) == 0
  expect shown(other, ".is-reached b") == "Order | Index"
}

test "emptying the storage to make room doesn't count as deleting the test" {
  tab = start_spring_clock()
  tab.set_storage_full(true)
  tab.click("Birds")
  tab.set_storage_full(false)
  tab.store(:unsent, "playtests", none)
  tab.click("Try again")
  expect tab.count(css("dialog, .alert.warning")) == 0 and is_signed(open_tab("/"), :test, "Birds")
}

test "trying again over a save that has been damaged keeps this tab's good copy, and the text" {
  (slot, work) = each(("playtests", Work.test), ("hunt", Work.hunt))
  tab = start_spring_clock()
  tab.set_storage_full(true)
  sign(tab, work, "Birds")
  tab.set_storage_full(false)
  tab.store(:unsent, slot, "Damaged")
  tab.click("Try again")
  expect tab.count(css("dialog")) == 0 and is_signed(tab, work, "Birds")
  tab.click("Download the text")
  expect tab.downloads().map(it => it.text()) == ["Damaged"]
}

test "a long test that was never saved is asked about as it stands, and is kept either way" {
  set_time_limit(120s)
  tab = open_tab("/")
  tab.set_storage_full(true)
  start_sample_clock_in(tab)
  wait(1m)
  tab.click(cities)
  wait(20m)
  tab.set_storage_full(false)
  open_tab("/").click("Rehearse")
  tab.click("Try again")
  expect tab.texts(css("dialog li")) == [
    "This tab: Owls, under way at 21:00, with 0 solves, 1 tick, 0 hints and 0 notes",
    "The other tab: Rehearsal, under way at 0:00, with 0 solves, 0 ticks, 0 hints and 0 notes",
  ]

  expect tab.has_text(css("dialog"), "the one that you don’t choose becomes a report")
  keeps_mine = each(true, false)
  tab.click(if keeps_mine { "Keep this tab’s" } else { "Keep the other tab’s" })
  tab.reload()
  wait(5s)
  expect shown(tab, "hgroup p").starts_with(if keeps_mine { "Owls" } else { "Rehearsal" })
  expect clocks(tab) == "{if keeps_mine { "21:05" } else { "0:05" }} | 0:00 | 0:00, running"
  tab.click("Reports")
  expect shown(tab, ".row-link") == "Rehearsal | Owls"
  if keeps_mine { return }
  for control in ["Owls", "Everything that happened"] { tab.click(control) }
  expect shown(tab, ".verdict") == "Unsolved after 21:00 · 5:00 working · 16:00 stuck · 0 hints"
  expect shown(tab, ".diary li") == "1:00 Reached: {cities}"
}

test "Try again's question keeps up with whichever clocks are running, in one test or in two" {
  set_time_limit(120s)
  (is_mine_running, is_theirs_running) = (each(true, false), each(true, false))
  tab = if each(true, false) { start_spring_clock() } else { open_spring_hunt() }
  other = open_tab("/")
  for (open, is_running) in [(tab, is_mine_running), (other, is_theirs_running)] {
    tab.set_storage_full(open == tab)
    if open.is_visible("Begin the test") { open.click("Rehearse") }
    open.click(if open == tab { "Birds" } else { "Order" })
    if not is_running { open.click("Stop the clock") }
  }

  wait(20s)
  tab.click("Try again")
  for time in ["0:20", "0:25"] {
    states = tab.texts(css("dialog li")).map(it => "{it.split(',').list()[1].trim()}")
    expect states == [is_mine_running, is_theirs_running].map(it => {
      if it { "under way at {time}" } else { "stopped at 0:00" }
    })

    wait(5s)
  }

  tab.click("Keep this tab’s")
  expect tab.count(css("dialog, .alert.warning")) == 0
}

test "tests that the storage has lost don't count as deleted, though another tab has saved since" {
  set_time_limit(120s)
  tab = open_tab("/")
  start_sample_clock_in(tab)
  finish_test(tab)
  start_sample_clock_in(tab, team: "Foxes")
  tab.set_storage_full(true)
  tab.click("Stop the clock")
  tab.set_storage_full(false)
  whole = tab.stored(:unsent, "playtests") else panic("two tests are saved")
  left: Text? = each(none, "Damaged", whole.replace(`"Owls"`, "7"), whole.replace(`"Foxes"`, "7"))
  tab.store(:unsent, "playtests", left)
  other = open_tab("/")
  if other.is_visible("Finish") { finish_test(other) }
  for control in ["Moderate", "Rehearse"] { other.click(control) }
  for control in ["Try again", each("Keep this tab’s", "Keep the other tab’s")] {
    tab.click(control)
  }

  other.click("Reports")
  expect other.texts(css(".row-link")).sorted() == ["Foxes", "Owls", "Rehearsal"]
}

test "trying again saves a tick, after a report has been deleted in another tab" {
  set_time_limit(120s)
  tab = start_sample_clock()
  finish_test(tab)
  start_sample_clock_in(tab, team: "Foxes")
  tab.set_storage_full(true)
  tab.click(cities)
  other = open_tab("/?screen=reports")
  for control in ["Owls", "More", "Delete this report…"] { other.click(control) }
  tab.set_storage_full(false)
  other.click("Delete")
  tab.click("Try again")
  expect tab.count(css("dialog, .alert")) == 0
  later = open_tab("/")
  expect later.is_visible("Foxes · The Night Train") and later.is_checked(cities)
  later.click("Reports")
  expect shown(later, ".row-link") == "Foxes"
}

test "Try again asks about the hunt and then the test, and each can go its own way" {
  set_time_limit(120s)
  tab = start_sample_clock()
  other = open_tab("/")
  for (open, title, insight) in [(tab, "Mine", cities), (other, "Theirs", trips)] {
    tab.set_storage_full(open == tab)
    sign(open, :hunt, title)
    sign(open, :test, insight)
  }

  tab.click("Try again")
  for (subject, answer) in [("hunt", "Keep this tab’s"), ("test", "Keep the other tab’s")] {
    expect shown(tab, "dialog h2") == "Which {subject} do you want to keep?"
    tab.click(answer)
  }

  tab.reload()
  expect shown(tab, ".is-reached b") == trips and tab.count(css("dialog, .alert")) == 0
  tab.click("Reports")
  expect shown(tab, ".row-link") == "Owls" and is_signed(tab, :hunt, "Mine")
}

test "Undo's question outlasts a look at Try again's on another screen, but not an answer to it" {
  tab = start_spring_clock()
  other = open_tab("/")
  for screen in ["Edit the hunt", "Moderate"] { tab.click(screen) }
  tab.set_storage_full(true)
  tab.click("Birds")
  tab.click("Stop the clock")
  tab.set_storage_full(false)
  other.click("Order")
  tab.set_storage_full(true)
  wait(1m)
  tab.click("Undo stop")
  tab.back()
  is_answered = each(false, true)
  for control in ["Try again", if is_answered { "Keep this tab’s" } else { "Not now" }] {
    tab.click(control)
  }

  tab.forward()
  expect shown(tab, "dialog li") == if is_answered { "" } else { "Aviary gains 1:00." }
}
