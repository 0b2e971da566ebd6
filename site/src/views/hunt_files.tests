import test_tabs { BrowserTab, css, open_tab }
import ../pages { open_hunt, shown }

with test_tabs

fn choose_file(tab: BrowserTab, contents: [u8]) {
  tab.add_file("hunt.json", "application/json", contents)
  tab.type(css("input[type=file]"), "hunt.json")
}

test "an author's download opens in the moderator's browser" {
  author = open_hunt("/?screen=hunt")
  author.click("Download")
  file = author.downloads()[0]
  expect file.name == "Spring Hunt.json"
  moderator = open_tab("/?screen=hunt", browser: "moderator")
  choose_file(moderator, file.body)
  moderator.click("Moderate")
  expect shown(moderator, ".lineup b, .lineup small")
    == "Aviary | 4 insights, 5 hints | Bells | 1 insight, 1 hint"
}

test "a bad file is explained, and the hunt is kept" {
  tab = open_hunt("/?screen=hunt")
  choose_file(tab, `{"puzzles":[{"title":"P","insights":[{"name":"A","builds_on":[2]}]}]}`)
  expect tab.has_text(css(".toast"), "“A” can only build on insights that come before it")
  expect shown(tab, "h1") == "Spring Hunt"
}

test "the author's own hunt is replaced only on a yes, and an empty one can't be tested" {
  tab = open_hunt("/?screen=hunt")
  for (answer, title) in [("Cancel", "Spring Hunt"), ("Replace", "Untitled hunt")] {
    tab.click("New")
    tab.click("An empty hunt")
    tab.click(answer)
    expect shown(tab, "h1") == title
  }

  tab.click("Moderate")
  expect tab.is_disabled("Begin the test") and tab.is_disabled("Rehearse")
}
