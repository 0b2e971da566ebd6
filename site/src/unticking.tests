// What's asked before a tick is taken back.
import test_tabs { BrowserTab, css }
import ./pages { finish_test, look_away, open_sample, shown }

with test_tabs

const cities = "The cities stand for airport codes"
const platforms = "Each platform picks a letter"
const yes = "Yes, untick it"
const no = "No, keep it"

fn question(tab: BrowserTab) -> Text { shown(tab, "dialog h2, dialog p") }

fn tick_cities_at_1_00() -> BrowserTab {
  var tab = open_sample()
  look_away(edit tab, 1m)
  tab.click(cities)
  tab
}

test "a slip of the finger invents no skip, unless she says yes" {
  set_time_limit(120s)
  var tab = tick_cities_at_1_00()
  look_away(edit tab, 1m)
  tab.click(platforms)
  look_away(edit tab, 18m)
  tab.press("1")
  expect question(tab) == "Untick “{cities}”? | It was ticked at 1:00."
  is_meant = each(false, true)
  tab.click(if is_meant { yes } else { no })
  if is_meant { tab.press("1") }
  expect shown(tab, ".is-reached .standing")
    == if is_meant {
      "Reached at 20:00 | Reached at 2:00, ahead of insight 1"
    } else {
      "Reached at 1:00 | Reached at 2:00"
    }

  finish_test(tab)
  row = tab.texts(css("tbody td")).chunks(5).first_where(it => it[0] == cities)
  expect row?.get(3) == if is_meant { "20:00" } else { "1:00" }
  expect shown(tab, ".stats div:last-child dd") == if is_meant { "1" } else { "0" }
  if not is_meant {
    expect shown(tab, ".verdict") == "Unsolved after 20:00 · 5:00 working · 15:00 stuck · 0 hints"
  }
}
