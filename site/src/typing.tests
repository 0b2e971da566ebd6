// Whatever is typed has to last, however the screen is left. The fields are read off the screen, so
// one that's added later is tried too.
import json
import test_tabs { BrowserTab, open_tab }
import ./fixtures { add }
import ./hunt { Hunt }
import ./puzzle { Puzzle }

type WayOut = link | back | reload | close

fn leave_and_return(edit tab: BrowserTab, way: WayOut) {
  match way {
    :link => {
      tab.click(if tab.address().ends_with("hunt") { "Moderate" } else { "Edit the hunt" })
      tab.back()
    }
    :back => {
      tab.back()
      tab.forward()
    }
    :reload => tab.reload()
    :close => {
      address = tab.address()
      tab.close()
      tab = open_tab(address)
    }
  }
}

// The screen's text has a field as <Name: "value">.
fn fields_of(tab: BrowserTab) -> List<Text> {
  screen = tab.screen()
  screen.split('<').list()[1..].map(it => "{it.cut(':').0}")
}

test "every field of the editor and of a test keeps what's typed" with test_tabs {
  set_time_limit(120s)
  var puzzle = Puzzle(1)
  add(edit puzzle, "Morse", [], [10])
  var tab = open_tab("/")
  tab.store(:unsent, "hunt", json.encode(Hunt { puzzles: [puzzle] }))
  tab.click("Begin the test")
  (from, screen) = each(("Moderate", "Edit the hunt"), ("Edit the hunt", "Moderate"))
  way = each(WayOut.link, :back, :reload, :close)
  tab.click(screen)
  fields = fields_of(tab)
  expect not fields.is_empty()
  for field in fields {
    tab.click(from)
    tab.click(screen)
    tab.type(field, "42")
    leave_and_return(edit tab, way)
    expect (field, tab.value(field)) == (field, "42")
  }
}
