import test_tabs { css, open_blank_tab, open_tab, wait }
import ./pages {
  ask, cities, cities_hint, clocks, finish_test, letters, next_hint, open_spring_hunt, platforms,
  shown, start_sample_clock_in, start_spring_clock, trips,
}

with test_tabs

test "a first visit has a hunt to try" {
  tab = open_tab("/")
  expect shown(tab, ".lineup b") == "Departures | Birds on the Wire | The Conductor’s Watch"
  expect shown(tab, ".lineup small")
    == "4 insights, 10 hints | 3 insights, 7 hints | 4 insights, 9 hints"
}

test "README.md's example runs as shown, however slowly it's followed" {
  set_time_limit(120s)
  (jump, give) = ("Jump to the next hint", "I’ve given this hint")
  tab = open_tab("/")
  for control in ["Rehearse", "Stop the clock", jump] {
    tab.click(control)
    wait(20s)
  }

  expect clocks(tab).starts_with("3:00") and next_hint(tab) == cities_hint
  for control in [give, cities] { tab.click(control) }
  expect next_hint(tab) == "2:00 | Hint 1 of 2 | {trips}"
  for (time, control) in [("5:00", give), ("7:00", platforms), ("8:00", "They solved it")] {
    tab.click(jump)
    wait(20s)
    expect clocks(tab).starts_with(time)
    tab.click(control)
  }

  finish_test(tab)
  tab.click("Copy as text")
  expect tab.copied() == """
    The Night Train, tested by Rehearsal

    Departures
    Solved in 8:00 · 7:00 working · 1:00 stuck · 2 hints
    At 8:00 they solved it without “{trips}” and “{letters}”.
    - 3:00 Hint: “Why would a railway board list cities that no train could reach?”
    - 3:00 Reached: {cities}
    - 5:00 Hint: “Do any of the cities turn up twice?”
    - 7:00 Reached: {platforms}
    - 8:00 Solved

    Birds on the Wire
    Not tried

    The Conductor’s Watch
    Not tried
    """
}

test "no time is counted until the clock is started" {
  tab = open_spring_hunt()
  tab.click("Begin the test")
  wait(10m)
  expect tab.is_visible("Team 1 · Spring Hunt")
  expect shown(tab, ".mood, .countdown") == "Not started | 3:00"
}

test "hints are sealed until they're due, and come in order, each once" {
  tab = start_spring_clock()
  wait(45s)
  expect tab.attribute(css(".arc"), "stroke-dasharray") == "75.0 100"
  wait(134s)
  expect next_hint(tab) == "0:01 | Hint 1 of 2 | Birds"
  wait(1s)
  expect next_hint(tab) == "Hint 1 of 2 | Birds | Birds hint 1"
  wait(30s)
  tab.click("I’ve given this hint")
  expect next_hint(tab) == "2:00 | Hint 2 of 2 | Birds"
  wait(2m)
  expect next_hint(tab) == "Hint 2 of 2 | Birds | Birds hint 2"
  tab.click("I’ve given this hint")

  // Order's own wait has only 30 seconds left, but a breather comes first.
  expect next_hint(tab) == "1:00 | Hint 1 of 1 | Order"
  wait(1m)
  tab.click("I’ve given this hint")
  expect tab.is_visible("No hint to give")
}

test "a break or another puzzle brings no hint nearer" {
  tab = start_spring_clock()
  wait(1m)
  tab.click("Stop the clock")
  wait(20m)
  expect shown(tab, ".mood, .countdown") == "Clock stopped | 2:00"
  tab.click("Start the clock")
  tab.click("Move the team to Bells")
  wait(4m)
  expect next_hint(tab) == "6:00 | Hint 1 of 1 | Morse"
  tab.click("Move the team to Aviary")
  expect shown(tab, ".puzzle-time, .countdown") == "1:00 | 4:00 | 2:00"
}

test "a team that's close gets two more minutes, and isn't called stuck" {
  tab = start_spring_clock()
  wait(6m)
  expect shown(tab, ".mood") == "Stuck"
  tab.click("They’re close: wait 2 minutes")
  expect shown(tab, ".mood") == "Working"
  expect next_hint(tab) == "2:00 | Hint 1 of 2 | Birds"
}

test "solving a puzzle withdraws its hint and stops its clock" {
  tab = start_spring_clock()
  wait(200s)
  expect shown(tab, ".answer") == "NEST EGG"
  tab.click("They solved it")
  wait(5m)
  expect tab.is_visible("Solved in 3:20") and next_hint(tab) == ""
  tab.click("Start Bells")
  wait(7s)
  expect shown(tab, ".puzzle-time") == "3:20 | 0:07"
  tab.click("Move the team to Aviary")
  tab.click("Not solved after all")
  expect shown(tab, ".mood, blockquote") == "Working | Birds hint 1"
}

test "the clock carries on while the page is closed, and two tabs don't double it" {
  first = start_spring_clock()
  first.close()
  wait(1m)
  (second, third) = (open_tab("/"), open_tab("/"))
  wait(2m)
  second.click("I’ve given this hint")
  wait(10s)
  expect shown(second, ".puzzle-time") == "3:10 | 0:00"
  expect next_hint(third) == "1:50 | Hint 2 of 2 | Birds"
}

test "a rehearsal can jump to the next hint" {
  tab = open_spring_hunt()
  tab.click("Rehearse")
  wait(5s)
  tab.click("Jump to the next hint")
  expect shown(tab, ".puzzle-time, blockquote") == "3:00 | 0:00 | Birds hint 1"
  expect tab.is_disabled("Jump to the next hint")
}

test "a real test can't jump to the next hint" {
  expect not start_spring_clock().is_visible("Jump to the next hint")
}

test "the sample report shows hints, stuck time and a skip" {
  tab = open_tab("/")
  tab.click("see a sample report")

  // They're stuck from 335 to 620, from 310 to 320, and from 360 to 760 apart from one hold.
  expect shown(tab, ".stats dd") == "3 of 3 | 23:15 71% | 9:35 29% | 5 | 1"
}

test "the countdown shows in the browser's tab, and on the other screens" {
  tab = start_spring_clock()
  wait(1m)
  expect tab.title() == "2:00 to the next hint · Hint Clock"
  tab.click("Edit the hunt")
  wait(2m)
  tab.click("Hint due")
  expect shown(tab, "blockquote") == "Birds hint 1"
}

test "every screen fits a phone, and opens at its top" {
  set_time_limit(120s)
  tab = open_tab("/")
  tab.resize(360, 640)
  for control in ["Rehearse", "Edit the hunt", "Reports", "See a sample report", "Moderate"] {
    tab.scroll_by(css("html"), 0, 2000)
    tab.click(control)
    expect not tab.overflows_horizontally(css("html"))
    expect tab.bounding_box(css("h1")).y > 0.0
  }
}

test "on a phone, the first insight shows below the sample's first hint" {
  set_time_limit(120s)
  tab = open_blank_tab()
  tab.resize(390, 800)
  tab.add_touch_screen()
  tab.visit("/")
  if each(false, true) {
    // This has the most to fit in: the button to jump, a spell's edges and Undo's longest label.
    for control in ["Rehearse", "Jump to the next hint", "They’re doing legwork"] {
      tab.click(control)
    }

    wait(5s)
    tab.click("Legwork’s done")
  } else {
    start_sample_clock_in(tab)
    wait(3m)
  }

  expect shown(tab, "blockquote").starts_with("Why would a railway board")
  (insight, nav) = (tab.bounding_box(css(".insight:first-child")), tab.bounding_box(css("nav")))
  expect tab.bounding_box(css("html")).y == 0.0 and insight.y + insight.height <= nav.y
  expect not tab.overflows_horizontally(css("html"))
}

test "on a phone, a tap brings each question, which fits and leaves the tick as it was" {
  set_time_limit(120s)
  tab = open_blank_tab()
  tab.resize(320, 568)
  tab.add_touch_screen()
  tab.visit("/")
  start_sample_clock_in(tab)
  is_ticked = each(false, true)
  if is_ticked {
    for insight in [cities, platforms] { tab.click(insight) }
  } else {
    ask(tab, cities)
  }

  tab.tap(cities)
  for part in ["dialog", "dialog button:first-child", "dialog button:last-child"] {
    box = tab.bounding_box(css(part))
    expect box.x >= 0.0 and box.x + box.width <= 320.0
    expect box.y >= 0.0 and box.y + box.height <= 568.0
  }

  expect not tab.overflows_horizontally(css("dialog"))
  tab.tap(if is_ticked { "No, keep it" } else { "Cancel" })
  expect tab.is_checked(cities) == is_ticked
}

test "random clicking breaks nothing" {
  set_time_limit(180s)
  tab = open_spring_hunt()
  tab.click("Rehearse")
  tab.click(each("Jump to the next hint", "Edit the hunt"))
  tab.run_random_steps(60)
}

test "looking at another puzzle during a break doesn't start its clock" {
  tab = start_spring_clock()
  tab.click("Stop the clock")
  tab.click("Move the team to Bells")
  wait(1m)
  expect shown(tab, ".puzzle-time, .mood") == "0:00 | 0:00 | Not started"
}
