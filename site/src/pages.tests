// What the page tests share.
import json
import test_tabs { BrowserTab, css, open_tab }
import ./fixtures { add, aviary }
import ./hunt { Hunt }
import ./puzzle { Puzzle }

// The hunt has the Aviary, and then Bells, whose one insight has a hint after 10 minutes.
pub fn open_hunt(address: Str = "/") -> BrowserTab {
  var bells = Puzzle(2)
  bells.title = "Bells"
  add(edit bells, "Morse", [], [10])
  tab = open_tab(address)
  tab.store(:unsent, "hunt", json.encode(Hunt { title: "Spring Hunt", puzzles: [aviary(), bells] }))
  tab
}

pub fn begin_test() -> BrowserTab {
  tab = open_hunt()
  tab.type("Who’s solving?", "Owls")
  tab.click("Begin the test")
  tab.click("Start the clock")
  tab
}

pub fn shown(tab: BrowserTab, selector: Str) -> Text { tab.texts(css(selector)).join(" | ") }

pub fn next_hint(tab: BrowserTab) -> Text {
  shown(tab, ".countdown, .hint-number, .subject, blockquote")
}
