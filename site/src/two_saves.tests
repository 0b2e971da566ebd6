// One tab's save fails, and another tab saves before it's tried again.
import test_tabs { BrowserTab, css, open_tab }
import ./pages { begin_test, open_hunt, shown }

with test_tabs

type Work = test | hunt | note

// Each tab signs its work with the name of an insight.
fn sign(tab: BrowserTab, work: Work, name: Str) {
  tab.click(if work == :hunt { "Edit the hunt" } else { "Moderate" })
  match work {
    :hunt => tab.type("Hunt title", name)
    :note => tab.type("Note for the author", name)
    :test => if tab.is_visible("Begin the test") {
      tab.type("Who’s solving?", name)
      tab.click("Begin the test")
    } else {
      tab.click(name)
    }
  }
}

fn is_signed(tab: BrowserTab, work: Work, name: Str) -> Bool {
  tab.visit(if work == :hunt { "/?screen=hunt" } else { "/" })
  match work {
    :hunt => tab.value("Hunt title") == name
    :note => tab.value("Note for the author").contains(name)
    :test => tab.is_checked(name) or shown(tab, "hgroup p").starts_with(name)
  }
}

test "each tab's work is kept, unless it clashes and the moderator chooses the other's" {
  set_time_limit(120s)
  (mine, theirs) = (Work.all[each(0..3)], Work.all[each(0..3)])
  is_under_way = mine == :note or theirs == :note or each(true, false)
  tab = if is_under_way { begin_test() } else { open_hunt() }
  other = open_tab("/")
  tab.set_storage_full(true)
  sign(tab, mine, "Birds")
  tab.set_storage_full(false)
  sign(other, theirs, "Order")
  tab.click("Try again")
  var keeps_mine = true, keeps_theirs = true
  if mine == theirs and mine != :note {
    tab.press("escape")
    expect tab.has_text(css("main"), "isn’t saved") and is_signed(other, theirs, "Order")
    tab.click("Try again")
    (keeps_mine, keeps_theirs) = each((true, false), (false, true))
    tab.click(if keeps_mine { "Keep this tab’s" } else { "Keep the other tab’s" })
  }

  expect tab.count(css("dialog, .alert")) == 0
  expect is_signed(other, mine, "Birds") == keeps_mine
  expect is_signed(other, theirs, "Order") == keeps_theirs
}
