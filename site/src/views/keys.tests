import test_tabs { wait }
import ../pages { next_hint, shown, start_spring_clock }

with test_tabs

test "a test can be run from the keyboard, which gives no hint early or twice" {
  tab = start_spring_clock()
  tab.press("h")
  wait(3m)
  tab.press("w")
  wait(2m)
  tab.press("2")
  for _ in 0..2 { tab.press("h") }
  expect next_hint(tab) == "2:00 | Hint 2 of 2 | Birds"
  tab.press("s")
  expect shown(tab, ".mood") == "Clock stopped"
  tab.press("ctrl+z")
  expect shown(tab, ".mood") == "Stuck"
  tab.press("?")
  expect tab.is_visible("Start or stop the clock")
}

test "a key that's held down ticks once" {
  tab = start_spring_clock()
  tab.key_down("1")
  tab.key_repeat("1")
  tab.key_up("1")
  expect tab.is_checked("Birds")
}

test "keys tick nothing while a note is being written, or on another screen" {
  tab = start_spring_clock()
  tab.click("Edit the hunt")
  tab.press("1")
  tab.click("Moderate")
  expect not tab.is_checked("Birds")
  tab.press("n")
  expect tab.is_focused("Note for the author")
  tab.type("Note for the author", "Clue ")
  tab.press("1")
  expect not tab.is_checked("Birds")
  tab.press("enter")
  tab.press("1")
  expect tab.is_checked("Birds")
}
