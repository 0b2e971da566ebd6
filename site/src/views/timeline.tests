import test_tabs { BrowserTab, css, open_tab }
import ../pages { finish_test, look_away, run_whole_spring_test, shown, start_spring_clock }

// Where each of these is on the screen, from left to right, in hundredths of the Aviary's timeline.
fn spans(tab: BrowserTab, selector: Str) -> List<(F64, F64)> {
  axis = tab.bounding_box(css("[aria-label=Aviary] .axis"))
  tab.bounding_boxes(css("[aria-label=Aviary] {selector}")).map(box => {
    (100.0 * (box.x - axis.x) / axis.width, 100.0 * (box.x + box.width - axis.x) / axis.width)
  })
}

fn bars(tab: BrowserTab, selector: Str) -> Text {
  spans(tab, selector).map(((from, to)) => "{from.to_fixed(0)}-{to.to_fixed(0)}").join(" ")
}

fn centers(tab: BrowserTab, selector: Str) -> Text {
  spans(tab, selector).map(((from, to)) => ((from + to).abs() / 2.0).to_fixed(0)).join(" ")
}

test "each bar and mark is drawn at its time" with test_tabs {
  set_time_limit(120s)
  tab = run_whole_spring_test()
  expect bars(tab, ".stretch:not(.is-stuck)") == "0-36 50-80"
  expect bars(tab, ".stretch.is-stuck") == "36-50 80-100"
  expect bars(tab, ".search") == "0-25 0-50 50-100"
  expect centers(tab, ".hint-mark") == "20"
  expect centers(tab, ".is-hinted .reach-mark") == "25"
  expect centers(tab, ".is-ahead .reach-mark") == "50"
  expect centers(tab, ".axis small") == "0 30 60 90"
  expect shown(tab, "[aria-label=Aviary] .axis small") == "0:00 | 5:00 | 10:00 | 15:00"
}

// Opens all that's folded away in a puzzle's report, as someone with only a keyboard would.
fn unfold(tab: BrowserTab, puzzle: Str) {
  for i in 1..=tab.count(css("[aria-label='{puzzle}'] details")) {
    tab.press_in(css("[aria-label='{puzzle}'] details:nth-of-type({i}) summary"), "enter")
  }
}

test "when the team was stuck can be read without a mouse" with test_tabs {
  set_time_limit(120s)
  tab = open_tab("/?screen=sample")
  unfold(tab, "Departures")
  expect tab.has_text(css("[aria-label=Departures]"), "Stuck from 5:35 to 10:20")
}

test "each of a timeline's tooltips can be read from the keyboard, by its lane's name"
    with test_tabs {
  set_time_limit(120s)
  tab = open_tab("/?screen=sample")
  for puzzle in tab.texts(css(".puzzle-report h2")) {
    unfold(tab, puzzle)
    lines = tab.texts(css("[aria-label='{puzzle}'] li"))
    for i, name in tab.texts(css("[aria-label='{puzzle}'] .timeline .name")) {
      lane = "[aria-label='{puzzle}'] .lane:nth-of-type({i + 1})"
      tips = List.filled_by(Size(tab.count(css("{lane} > *"))), j => {
        tab.attribute(css("{lane} > :nth-child({j + 1})"), "data-tip") else panic("each has a tip")
      })

      line = lines.first_where(it => name.starts_with(it.cut(':').0)) else ""
      expect not tips.is_empty() and tips.filter(tip => not line.contains(tip)) == []
    }
  }
}

test "legwork is drawn at its time, and told in words" with test_tabs {
  set_time_limit(120s)
  var tab = start_spring_clock()
  for time in [100s, 200s, 400s, 300s] {
    look_away(edit tab, time)
    tab.press("l")
  }

  finish_test(tab)
  expect bars(tab, ".spell") == "10-30 70-100" and bars(tab, ".stretch.is-stuck") == "56-70"
  expect shown(tab, ".legend li").starts_with("Working | Legwork | Stuck")
  unfold(tab, "Aviary")
  expect tab.texts(css(".in-words li"))[..2] == [
    "The team: Working from 0:00 to 9:20 · Legwork from 1:40 to 5:00 · Stuck from 9:20 to 11:40 · Working from 11:40 to 16:40 · Legwork from 11:40 to 16:40",
    "Birds: Within reach from 0:00 to 16:40, less 8:20 of legwork",
  ]
}
