// What's asked when a press would end a request whose hint may have been read out.
import test_tabs { BrowserTab, css, wait }
import ./pages { finish_test, look_away, next_hint, open_sample, shown }

with test_tabs

const cities = "The cities stand for airport codes"
const trips = "The trips chain into one journey"
const trips_hint = "Hint 1 of 2 | {trips} | Do any of the cities turn up twice?"
const yes = "Yes, I gave it"
const no = "No, I didn’t"

// They asked at 1:00, and it's now 1:10.
fn ask_about_trips() -> BrowserTab {
  var tab = open_sample()
  look_away(edit tab, 1m)
  tab.click("They asked: {trips}")
  wait(10s)
  tab
}

test "ticking the insight that they asked about asks whether its hint was given" {
  set_time_limit(120s)
  tab = ask_about_trips()
  tab.click(trips)
  expect shown(tab, "dialog h2") == "Did you give this hint?"
  expect shown(tab, "dialog p")
    == "Hint 1 of 2 for “{trips}”: “Do any of the cities turn up twice?”"
  tab.click("Cancel")
  expect not tab.is_checked(trips) and next_hint(tab) == trips_hint
  tab.press("2")
  (answer, hints, outcome, diary) = each(
    (
      yes,
      "1 | of which 1 was asked for",
      "Reached with help",
      "1:10 Hint, asked for: “Do any of the cities turn up twice?” | 1:10 Reached: {trips}",
    ),
    (no, "0", "Reached unaided", "1:10 Reached: {trips}"),
  )

  tab.click(answer)
  expect tab.is_checked(trips) and next_hint(tab) == "1:50 | Hint 1 of 3 | {cities}"
  finish_test(tab)
  tab.click("Everything that happened")
  expect shown(tab, ".hints dd") == hints and shown(tab, ".diary li") == diary
  expect tab.texts(css("tbody td")).chunks(5).any(row => row[0] == trips and row[2] == outcome)
}

test "a solve asks too, and happens at the time of the answer" {
  set_time_limit(120s)
  tab = ask_about_trips()
  tab.click("They solved it")
  wait(5s)
  (answer, hints) = each((yes, "1 hint, of which 1 was asked for"), (no, "0 hints"))
  tab.click(answer)
  finish_test(tab)
  expect shown(tab, ".verdict") == "Solved in 1:15 · 1:15 working · 0:00 stuck · {hints}"
}
