// The page wrote golden/ before it had suspended clocks, or kept damaged text.
import test_tabs { css, open_tab, wait }
import ./pages { clocks, shown }

const tests: Str = embed "golden/playtests.json"
const hunt: Str = embed "golden/hunt.json"
const report: Str = embed "golden/report.txt"

test "an older save opens with the same hunt and report, and its clock stopped" with test_tabs {
  set_time_limit(120s)
  tab = open_tab("/")
  tab.store(:unsent, "playtests", tests)
  tab.store(:unsent, "hunt", hunt)
  tab.reload()
  tab.click("Move the team to Bells")
  wait(5s)
  expect clocks(tab) == "0:00 | 0:00, stopped" and tab.count(css(".alert")) == 0
  tab.click("Edit the hunt")
  expect shown(tab, "h1, .choice") == "Spring Hunt | Aviary | Bells | Untitled puzzle 3"
  for control in ["Reports", "Owls", "Copy as text"] { tab.click(control) }
  expect tab.copied() == report
}
