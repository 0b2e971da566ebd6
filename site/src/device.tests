import random
import test_tabs { open_tab, wait }
import ./pages { cities, clocks, question, shown, start_sample_clock, start_spring_clock }
import ./wording

pub shared type SettableDevice { pub time: Moment = Moment.from_seconds(1_800_000_000) }

pub SettableDevice is Device {
  fn now(self) -> Moment { @time }
}

with test_tabs, Device = SettableDevice {}

pub fn pass(time: Duration) {
  Device.time += time
  wait(time)
}

pub fn pass_seconds(count: Int) {
  for _ in 0..count { pass(1s) }
}

test "the countdown carries on when the device's clock is set back" {
  tab = start_spring_clock()
  pass_seconds(120)
  Device.time -= 1h
  pass_seconds(31)
  expect shown(tab, ".puzzle-time, .countdown") == "2:30 | 0:00 | 0:30"
}

test "a clock that was set back while the page was closed carries on from the last press" {
  first = start_spring_clock()
  pass_seconds(20)
  first.click("Order")
  first.close()
  Device.time -= 1h
  tab = open_tab("/")
  pass_seconds(10)
  expect shown(tab, ".puzzle-time") == "0:30 | 0:00"
}

type Event = set_back | stop_or_start | tick | tick_and_undo | reload

// Only the second in which the clock is set goes uncounted.
test "two tabs show the time that was worked, whenever the clock is set back and however far" {
  set_time_limit(120s)
  var dice = random.new(each(1, 2, 3)), worked = 0, is_running = true
  tabs = [start_spring_clock(), open_tab("/")]
  for _ in 0..30 {
    tab = tabs[dice.below(2)]
    match Event.all[dice.below(Event.all.size)] {
      :set_back => {
        Device.time -= [1s, 3s, 1m, 24h][dice.below(4)]
        if dice.below(2) == 0 { pass_seconds(1) } else { tab.click("Order") }
      }
      :stop_or_start => {
        tab.press("s")
        is_running = not is_running
      }
      :tick => tab.click("Birds")
      :tick_and_undo => for keys in ["1", "ctrl+z"] { tab.press(keys) }
      :reload => tab.reload()
    }

    seconds = 1 + dice.below(8)
    pass_seconds(seconds)
    if is_running { worked += seconds }
    for open in tabs {
      expect shown(open, ".puzzle-time") == "{wording.clock(worked)} | 0:00"
    }
  }
}

test "setting the device's clock back withdraws Undo's question, but not an untick's" {
  set_time_limit(120s)
  tab = start_sample_clock()
  for _ in 0..2 {
    pass_seconds(60)
    tab.click(cities)
  }

  Device.time -= 1h
  pass_seconds(5)
  expect question(tab) == "Untick “{cities}”? | It was ticked at 1:00."
  tab.click("Yes, untick it")
  expect not tab.is_checked(cities)
  tab.click("Stop the clock")
  pass_seconds(60)
  tab.click("Undo stop")
  expect question(tab) == "Undo this stop? | Departures gains 1:00."
  Device.time -= 1h
  pass_seconds(5)
  expect question(tab) == "" and tab.is_disabled("Undo")
  expect clocks(tab) == "2:04 | 0:00 | 0:00, stopped"
}
