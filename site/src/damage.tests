// The page in a browser whose saved text has been damaged.
import test_tabs { BrowserTab, css, open_tab, wait }
import ./pages { begin_sample, clocks, finish_test, shown }

with test_tabs

const codes = "The cities stand for airport codes"

fn saved(tab: BrowserTab, slot: Str) -> Text {
  tab.stored(:unsent, slot) else panic("something is saved")
}

fn download(tab: BrowserTab) -> Text {
  tab.click("Download the text")
  tab.downloads().last()?.text() else panic("there's a download")
}

test "a damaged report hides no other test, and its text can be downloaded" {
  set_time_limit(120s)
  tab = open_tab("/")
  for team in ["Owls", "Foxes"] {
    begin_sample(tab, team: team)
    wait(1s)
    finish_test(tab)
  }

  begin_sample(tab, team: "Hares")
  tab.store(:unsent, "playtests", saved(tab, "playtests").replace(`"Owls"`, "7"), is_heard: false)
  tab.reload()
  tab.click("Reports")
  expect shown(tab, ".row-link") == "Hares | Foxes"
  tab.click("Moderate")
  wait(5s)
  expect clocks(tab) == "0:05 | 0:00 | 0:00, running"
  tab.click(codes)
  tab.reload()
  text = download(tab)
  expect text.starts_with(`{"booking":{"id":1,"team":7,`) and not text.contains("Foxes")
  expect tab.is_checked(codes)
}
