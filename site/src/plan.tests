import test_tabs { BrowserTab, open_tab }
import ./pages { open_spring_hunt, shown, while_frozen }

with test_tabs

test "a tab that missed the author's work asks before it replaces that" {
  tab = open_tab("/?screen=hunt")
  while_frozen(tab, other => {
    other.click("Edit the hunt")
    other.type("Hunt title", "Mine")
  }, slot: "hunt")

  tab.click("New")
  tab.click("An empty hunt")
  expect tab.is_visible("Replace Mine?")
}

test "a yes to deleting a puzzle doesn't delete one from a hunt that has been opened since" {
  tab = open_spring_hunt("/?screen=hunt")
  tab.click("Delete puzzle")
  other = open_tab("/?screen=hunt")
  for control in ["New", "The sample hunt", "Replace"] { other.click(control) }
  tab.click("Delete")
  expect shown(other, ".choice") == "Departures | Birds on the Wire | The Conductor’s Watch"
}

const other_hunt = `{"title":"Theirs","puzzles":[{"id":1,"title":"T","answer":"A","insights":[`
  + `{"id":1,"name":"One","needs":[],"hints":[{"id":1,"text":"H","wait":7},{"id":3,"text":"J","wait":7}]},`
  + `{"id":2,"name":"Two","needs":[],"hints":[]}]}]}`

// Another tab saves a hunt with the same ids just before the edit, which has to leave that alone.
fn expect_turned_down(tab: BrowserTab, is_heard: Bool, make_edit: fn()) {
  tab.store(:unsent, "hunt", other_hunt, is_heard: is_heard)
  make_edit()
  expect tab.stored(:unsent, "hunt") == other_hunt
  expect shown(tab, "h1") == "Theirs" and shown(tab, ".toast").contains("another tab")
}

test "no button edits a hunt that the author hadn't seen when she chose it" {
  set_time_limit(120s)
  tab = open_spring_hunt("/?screen=hunt")
  presses = each(
    "Add a puzzle",
    "Add an insight",
    "Add a hint to insight 2",
    "Add a hint to insight 1>Delete hint 1.3",
    "Delete puzzle>Delete",
    "Delete insight 1>Delete",
    "Delete hint 1.1>Delete",
    "New>An empty hunt>Replace",
    "New>The sample hunt>Replace",
  )
    .split('>')
    .list()

  for control in presses[..presses.size - 1] { tab.click(control) }
  is_heard = tab.is_visible("Cancel") and each(true, false)
  expect_turned_down(tab, is_heard, () => tab.click(presses[presses.size - 1]))
}

test "no field edits a hunt that the author hasn't seen" {
  set_time_limit(120s)
  tab = open_spring_hunt("/?screen=hunt")
  field = each(
    "Hunt title",
    "Puzzle title",
    "Answer",
    "Insight 1",
    "Text of hint 1.1",
    "Minutes before hint 1.1",
  )

  expect_turned_down(tab, false, () => tab.press_in(field, "1"))
}

test "a wait that's turned down doesn't stay in its field" {
  tab = open_spring_hunt("/?screen=hunt")
  tab.store(:unsent, "hunt", other_hunt.replace(`"wait":7`, `"wait":3`), is_heard: false)
  tab.press_in("Minutes before hint 1.1", "1")
  expect tab.value("Minutes before hint 1.1") == "3"
}
