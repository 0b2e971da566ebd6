import test_tabs { BrowserTab, open_tab, wait }
import ./pages { begin_test, finish_test, next_hint, open_hunt, shown }

with test_tabs

// A tab that's frozen, or in the back/forward cache, doesn't hear of what another tab saves. Here
// the other is in a browser of its own, and its save is slipped into this one's storage.
fn while_frozen(tab: BrowserTab, work: fn(BrowserTab)) {
  other = open_tab("/", browser: "other")
  other.store(:unsent, "playtests", tab.stored(:unsent, "playtests"))
  work(other)
  tab.store(:unsent, "playtests", other.stored(:unsent, "playtests"), is_heard: false)
}

test "a tab that missed a hint doesn't erase it" {
  tab = begin_test()
  wait(3m)
  while_frozen(tab, other => other.click("I’ve given this hint"))
  tab.click("Order")
  expect next_hint(tab) == "2:00 | Hint 2 of 2 | Birds" and tab.is_checked("Order")
}

test "a tab that missed a hint can't undo or redo its way past it" {
  tab = begin_test()
  tab.click("Order")
  tab.click("Undo tick")
  wait(3m)
  while_frozen(tab, other => other.click("I’ve given this hint"))
  tab.click(each("Undo start", "Redo"))
  expect next_hint(tab) == "2:00 | Hint 2 of 2 | Birds"
  expect tab.is_disabled("Undo") and tab.is_disabled("Redo")
}

test "a tab that missed a move doesn't tick an insight of the wrong puzzle" {
  tab = begin_test()
  while_frozen(tab, other => other.click("Move the team to Bells"))
  tab.click("Birds")
  expect shown(tab, "h1") == "Bells" and not tab.is_checked("Morse")
}

test "a note that's turned down for a missed move stays in its field" {
  tab = begin_test()
  tab.type("Note for the author", "Loved the owl")
  while_frozen(tab, other => other.click("Move the team to Bells"))
  tab.click("Add note")
  expect shown(tab, "h1, .is-note") == "Bells"
  expect tab.value("Note for the author") == "Loved the owl"
}

test "a tab that missed the end of a test doesn't bring it back" {
  set_time_limit(120s)
  tab = begin_test()
  while_frozen(tab, other => finish_test(other))
  tab.click("Order")
  expect tab.is_visible("Begin the test")
}

test "a tab that missed the start of a test doesn't replace it, or start its clock" {
  tab = open_hunt()
  while_frozen(tab, other => other.click("Begin the test"))
  tab.click(each("Begin the test", "Rehearse"))
  expect shown(tab, "h1, .mood") == "Departures | Not started"
}
