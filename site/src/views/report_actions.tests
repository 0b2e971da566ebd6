import test_tabs { wait }
import ../pages { finish_test, shown, start_spring_clock }

with test_tabs

test "a report is copied as text" {
  tab = start_spring_clock()
  wait(12s)
  tab.click("Phrase")
  finish_test(tab)
  tab.click("Copy as text")
  expect tab.copied() == """
    Spring Hunt, tested by Owls

    Aviary
    Unsolved after 0:12 · 0:12 working · 0:00 stuck · 0 hints
    At 0:12 they reached “Phrase” without “Index”.
    - 0:12 Reached: Phrase

    Bells
    Not tried
    """
}

test "a finished test carries on from where it stopped" {
  tab = start_spring_clock()
  wait(10s)
  finish_test(tab)
  wait(24h)
  tab.click("More")
  tab.click("Carry on with this test")
  expect shown(tab, ".mood, .countdown") == "Clock stopped | 2:50"
}

test "carrying on with an old test, or deleting it, leaves the one that's under way" {
  tab = start_spring_clock()
  finish_test(tab)
  tab.click("Moderate")
  tab.click("Begin the test")
  tab.click("Reports")
  tab.click("Owls")
  tab.click("More")
  tab.click("Carry on with this test")
  expect tab.is_visible("Finish the test with Team 2 first.")
  tab.click("More")
  tab.click("Delete this report…")
  tab.click("Delete")
  expect shown(tab, ".row-link") == "Team 2"
}
