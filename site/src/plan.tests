import test_tabs { open_tab }
import ./pages { open_hunt, shown, while_frozen }

with test_tabs

test "a tab that missed the author's work asks before it replaces that" {
  tab = open_tab("/?screen=hunt")
  while_frozen(tab, other => {
    other.click("Edit the hunt")
    other.type("Hunt title", "Mine")
  }, slot: "hunt")

  tab.click("New")
  tab.click("An empty hunt")
  expect tab.is_visible("Replace Mine?")
}

test "a yes to deleting a puzzle doesn't delete one from a hunt that has been opened since" {
  tab = open_hunt("/?screen=hunt")
  tab.click("Delete puzzle")
  other = open_tab("/?screen=hunt")
  for control in ["New", "The sample hunt", "Replace"] { other.click(control) }
  tab.click("Delete")
  expect shown(other, ".choice") == "Departures | Birds on the Wire | The Conductor’s Watch"
}
