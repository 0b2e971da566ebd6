// The page in a browser whose storage is full.
import test_tabs { css }
import ./pages { begin_test }

with test_tabs

test "a test that isn't being saved goes on saying so, and the browser asks before it's lost" {
  tab = begin_test()
  tab.set_storage_full(true)
  tab.click("Birds")
  tab.click("Dismiss")
  tab.click("Order")
  expect tab.has_text(css("main"), "isn’t saved")
  tab.reload()
  expect tab.browser_messages() == ["Leave site?"]
}
