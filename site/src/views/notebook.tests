import test_tabs { css, wait }
import ../pages { finish_test, start_spring_clock }

test "the diary has hints, holds, ticks and notes, newest first" with test_tabs {
  tab = start_spring_clock()
  wait(3m)
  tab.click("I’ve given this hint")
  wait(5s)
  tab.type("Note for the author", " They tried Morse ")
  tab.press("enter")
  tab.press("enter")
  wait(2m)
  tab.click("They’re close: wait 2 minutes")
  wait(10s)
  tab.click("Birds")
  tab.click("They solved it")
  expect tab.texts(css(".diary li")) == [
    "5:15 Solved",
    "5:15 Reached: Birds",
    "5:05 Held a hint, since they were close",
    "3:05 Note: They tried Morse",
    "3:00 Hint: “Birds hint 1”",
  ]
}

test "a half-written note outlasts a look at another screen" with test_tabs {
  tab = start_spring_clock()
  tab.type("Note for the author", "They seem")
  tab.click("Edit the hunt")
  tab.back()
  expect tab.value("Note for the author") == "They seem"
}

test "a half-written note outlasts a reload" with test_tabs {
  tab = start_spring_clock()
  tab.type("Note for the author", "They seem")
  tab.reload()
  expect tab.value("Note for the author") == "They seem"
}

test "a half-written note goes in its team's report, and not to the next team" with test_tabs {
  set_time_limit(120s)
  tab = start_spring_clock()
  wait(10s)
  tab.type("Note for the author", "They loved it ")
  finish_test(tab)
  expect tab.texts(css(".is-note")) == ["0:10 Note: They loved it"]
  tab.click("Moderate")
  tab.click("Begin the test")
  expect tab.value("Note for the author") == ""
}
