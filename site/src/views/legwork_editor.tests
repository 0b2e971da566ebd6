import test_tabs { BrowserTab }
import ../hunt { Hunt }
import ../pages { choose_file, file_with_legwork, open_spring_hunt, shown }

with test_tabs

const name_label = "Name of the legwork for insight 2"
const minutes_label = "Minutes of legwork for insight 2"

fn downloaded(tab: BrowserTab) -> Hunt {
  tab.click("Download")
  Hunt.from_file(tab.downloads().last()?.body.utf8_lossy() else "")
}

test "legwork is saved as it's typed, unless its minutes aren't from 1 to 999" {
  tab = open_spring_hunt("/?screen=hunt")
  tab.click("Add legwork to insight 2")
  expect tab.is_focused(name_label)
  tab.type(minutes_label, "999")
  tab.type(name_label, "Sort them")
  tab.type(minutes_label, each("0", "1000", "", "1.5"))
  tab.reload()
  expect downloaded(tab).puzzles[0].insights.map(it => it.legwork)
    == [none, Legwork { name: "Sort them", minutes: 999 }, none, none]
}

test "deleting legwork asks first" {
  tab = open_spring_hunt("/?screen=hunt")
  tab.click("Add legwork to insight 2")
  tab.type(name_label, "Sort them")
  for (answer, left) in [("Cancel", 1), ("Delete", 0)] {
    for control in ["Delete the legwork for insight 2", answer] { tab.click(control) }
    expect downloaded(tab).puzzles[0].insights.count(it => it.legwork is not none) == left
  }
}

test "a file whose legwork takes no minutes is refused, and the hunt is kept" {
  file = file_with_legwork()
  tab = open_spring_hunt("/?screen=hunt")
  before = downloaded(tab)
  choose_file(tab, file.replace(`"minutes": 5`, `"minutes": 0`))
  expect shown(tab, ".toast")
    == "That file can’t be opened as a hunt: puzzle 2, insight 1, “legwork”, “minutes”: Give a whole number of minutes, from 1 to 999. ×"
  expect downloaded(tab) == before
}
