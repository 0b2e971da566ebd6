import test_tabs { css, open_tab }
import ../pages { choose_file, open_spring_hunt, shown }

with test_tabs

test "an author's download opens in the moderator's browser" {
  author = open_spring_hunt("/?screen=hunt")
  author.click("Download")
  file = author.downloads()[0]
  expect file.name == "Spring Hunt.json"
  moderator = open_tab("/?screen=hunt", browser: "moderator")
  choose_file(moderator, file.body)
  moderator.click("Moderate")
  expect shown(moderator, ".lineup b, .lineup small")
    == "Aviary | 4 insights, 5 hints | Bells | 1 insight, 1 hint"
}

test "a bad file is explained, and the hunt is kept" {
  tab = open_spring_hunt("/?screen=hunt")
  choose_file(tab, `{"puzzles":[{"title":"P","insights":[{"name":"A","builds_on":[2]}]}]}`)
  expect tab.has_text(css(".toast"), "“A” can only build on insights that come before it")
  expect shown(tab, "h1") == "Spring Hunt"
}

// A file whose second puzzle has this as its third insight.
fn file_with(insight: Str) -> Text {
  `{"puzzles":[{"title":"P"},{"title":"Q","insights":[{"name":"A"},{"name":"B"},` + insight + "]}]}"
}

test "a refusal counts from 1, in words, and ends in one full stop" {
  (file, reason) = each(
    (
      file_with(`{"name":"C","hints":[{"text":"Now","after_minutes":0}]}`),
      "puzzle 2, insight 3, hint 1, “after_minutes”: Give a whole number of minutes, from 1 to 999.",
    ),
    (
      file_with(`{"name":"C","builds_on":[1,"B"]}`),
      "puzzle 2, insight 3, item 2 of “builds_on”: must be a whole number.",
    ),
    (
      file_with(`{"name":"C","hint":[]}`),
      "puzzle 2, insight 3, “hint”: line 1: hint isn't allowed here. Perhaps you meant hints.",
    ),
    (file_with("3"), "puzzle 2, insight 3: must be an object."),
    (file_with("["), "must be JSON, but has a syntax error at byte 79."),
  )

  tab = open_spring_hunt("/?screen=hunt")
  choose_file(tab, file)
  expect shown(tab, ".toast") == "That file can’t be opened as a hunt: {reason} ×"
}

test "the author's own hunt is replaced only on a yes, and an empty one can't be tested" {
  tab = open_spring_hunt("/?screen=hunt")
  for (answer, title) in [("Cancel", "Spring Hunt"), ("Replace", "Untitled hunt")] {
    tab.click("New")
    tab.click("An empty hunt")
    tab.click(answer)
    expect shown(tab, "h1") == title
  }

  tab.click("Moderate")
  expect tab.is_disabled("Begin the test") and tab.is_disabled("Rehearse")
}
