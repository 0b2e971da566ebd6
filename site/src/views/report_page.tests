import test_tabs { BrowserTab, css, open_tab, wait }
import ../pages {
  cities, finish_test, look_away, open_spring_hunt, platforms, run_whole_spring_test, shown,
  start_sample_clock, start_spring_clock,
}

with test_tabs

test "the report tells working from stuck, and says where the team skipped" {
  set_time_limit(120s)
  tab = run_whole_spring_test()
  tab.reload()
  expect shown(tab, ".stats dd") == "1 of 2 | 12:30 69% | 5:40 31% | 1 | 2"
  expect tab.texts(css(".verdict")) == [
    "Solved in 16:40 · 11:00 working · 5:40 stuck · 1 hint",
    "Unsolved after 1:30 · 1:30 working · 0:00 stuck · 0 hints",
  ]

  expect tab.texts(css("p.skip")) == [
    "At 8:20 they reached “Index” without “Order”.",
    "At 16:40 they solved it without “Phrase”.",
  ]

  expect tab.texts(css("tbody td")).chunks(5).map(row => row.join(", ")) == [
    "Order, Aviary, Skipped, 8:20, 0 of 1",
    "Phrase, Aviary, Skipped, 8:20, 0 of 0",
    "Birds, Aviary, Reached with help, 4:10, 1 of 2",
    "Morse, Bells, Reached unaided, 1:30, 0 of 1",
    "Index, Aviary, Reached early, –, 0 of 2",
  ]

  tab.click("Reports")
  expect tab.texts(css("tbody td"))[3..] == ["1 of 2", "12:30", "5:40", "1", "2"]
}

test "a report can be read during its test, and finishing stops the clock" {
  tab = start_spring_clock()
  tab.click("Reports")
  expect tab.is_visible("Under way")
  tab.click("Owls")
  wait(1m)
  expect shown(tab, ".working dd") == "1:00 100%"
  tab.click("Moderate")
  finish_test(tab)
  wait(1m)
  expect shown(tab, ".working dd") == "1:00 100%"
  tab.click("Moderate")
  expect tab.is_visible("Begin the test")
}

test "a test in which nothing happened still has a report" {
  tab = open_spring_hunt()
  tab.click("Begin the test")
  finish_test(tab)
  expect shown(tab, ".stats dd") == "0 of 2 | 0:00 0% | 0:00 0% | 0 | 0"
  expect tab.is_visible("Not tried: Aviary and Bells.")
}

// The table's tallest row, in lines of 20 pixels.
fn most_lines(tab: BrowserTab) -> F64 {
  tallest = tab.bounding_boxes(css("tr")).max_by(it => it.height) else panic("there are rows")
  (tallest.height / 20.0).floor()
}

test "a printed report's table has room for whole words" {
  set_time_limit(120s)
  tab = open_tab("/?screen=sample")
  tab.resize(718, 1047)  // A4, inside the margins.
  tab.set_printing(true)
  expect most_lines(tab) <= 3.0
}

test "every table fits on A4 and on Letter, with each cell as wide as its longest word" {
  set_time_limit(120s)
  tab = open_tab("/")
  for control in ["Rehearse", "Move the team to The Conductor’s Watch", "They solved it"] {
    tab.click(control)
  }

  finish_test(tab)
  tab.set_printing(true)
  for address in [tab.address(), "/?screen=reports", "/?screen=sample"] {
    tab.visit(address)
    for width in [680, 718, 740] {
      tab.resize(width, 1000)
      cells = tab.bounding_boxes(css("td"))
      for i, text in tab.texts(css("td")) {
        // Letters average at least six pixels.
        expect text.words().list().all(word => F64(6 * word.char_count()) <= cells[i].width)
        expect cells[i].x + cells[i].width <= F64(width)
      }
    }
  }
}

test "a skipped insight that's ticked late counts as within reach until its tick" {
  set_time_limit(120s)
  var tab = start_sample_clock()
  look_away(edit tab, 1m)
  tab.click(platforms)
  look_away(edit tab, 9m)
  tab.click("Stop the clock")
  is_ticked = each(false, true)
  if is_ticked { tab.click(cities) }
  for control in ["Reports", "Owls"] { tab.click(control) }
  row = tab.texts(css("tbody td")).chunks(5).first_where(it => it[0] == cities)
  expect row.map(it => it[2..4].join(", "))
    == if is_ticked { "Reached unaided, 10:00" } else { "Skipped, 1:00" }
  expect shown(tab, ".verdict") == "Unsolved after 10:00 · 5:00 working · 5:00 stuck · 0 hints"
  expect shown(tab, "p.skip") == "At 1:00 they reached “{platforms}” without “{cities}”."
}
