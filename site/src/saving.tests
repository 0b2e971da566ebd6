// The page in a browser whose storage is full.
import test_tabs { css }
import ./pages { finish_test, open_spring_hunt, shown, start_spring_clock }

with test_tabs

test "a test that isn't being saved goes on saying so, and the browser asks before it's lost" {
  tab = start_spring_clock()
  tab.set_storage_full(true)
  tab.click("Birds")
  tab.click("Dismiss")
  tab.click("Order")
  expect tab.has_text(css("main"), "isn’t saved")
  tab.reload()
  expect tab.browser_messages() == ["Leave site?"]
}

type Work = edit_hunt | begin | tick | write_note | finish

test "any work that couldn't be saved is flagged on every screen, until it has been" {
  set_time_limit(120s)
  work = each(Work.edit_hunt, :begin, :tick, :write_note, :finish)
  tab = if work is :edit_hunt | :begin { open_spring_hunt() } else { start_spring_clock() }
  tab.set_storage_full(true)
  match work {
    :edit_hunt => for control in ["Edit the hunt", "Add a puzzle", "Add an insight"] {
      tab.click(control)
    }
    :begin => tab.click("Begin the test")
    :tick => for insight in ["Birds", "Order"] { tab.click(insight) }
    :write_note => tab.type("Note for the author", "Hmm")
    :finish => finish_test(tab)
  }

  for screen in ["Edit the hunt", "Moderate"] {
    tab.click(screen)
    expect tab.attribute(screen, "aria-current") == "page"
    expect tab.has_text(css("main"), "isn’t saved")
  }

  tab.click("Try again")
  expect tab.has_text(css("main"), "isn’t saved")
  before = shown(tab, "h1, .lineup, .is-reached b")
  tab.set_storage_full(false)
  tab.click("Try again")
  expect not tab.has_text(css("main"), "isn’t saved")
  tab.reload()
  expect shown(tab, "h1, .lineup, .is-reached b") == before and tab.browser_messages().is_empty()
  if work is :edit_hunt { expect before.ends_with("1 insight, 0 hints") }
  if work is :write_note { expect tab.value("Note for the author") == "Hmm" }
}
