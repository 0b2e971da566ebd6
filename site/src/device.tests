import random
import test_tabs { css, open_tab, wait }
import ./pages { shown, start_sample_clock, start_spring_clock }
import ./views/chime { SilentSpeaker, Speaker }
import ./wording

shared type SettableDevice { time: Moment = Moment.from_seconds(1_800_000_000) }

SettableDevice is Device {
  fn now(self) -> Moment { @time }
}

with test_tabs, Device = SettableDevice {}

fn pass(time: Duration) {
  Device.time += time
  wait(time)
}

fn pass_seconds(count: Int) {
  for _ in 0..count { pass(1s) }
}

test "the countdown carries on when the device's clock is set back" {
  tab = start_spring_clock()
  pass_seconds(120)
  Device.time -= 1h
  pass_seconds(31)
  expect shown(tab, ".puzzle-time, .countdown") == "2:30 | 0:00 | 0:30"
}

test "a clock that was set back while the page was closed carries on from the last press" {
  first = start_spring_clock()
  pass_seconds(20)
  first.click("Order")
  first.close()
  Device.time -= 1h
  tab = open_tab("/")
  pass_seconds(10)
  expect shown(tab, ".puzzle-time") == "0:30 | 0:00"
}

type Event = set_back | stop_or_start | tick | tick_and_undo | reload

// Only the second in which the clock is set goes uncounted.
test "two tabs show the time that was worked, whenever the clock is set back and however far" {
  set_time_limit(120s)
  var dice = random.new(each(1, 2, 3)), worked = 0, is_running = true
  tabs = [start_spring_clock(), open_tab("/")]
  for _ in 0..30 {
    tab = tabs[dice.below(2)]
    match Event.all[dice.below(Event.all.size)] {
      :set_back => {
        Device.time -= [1s, 3s, 1m, 24h][dice.below(4)]
        if dice.below(2) == 0 { pass_seconds(1) } else { tab.click("Order") }
      }
      :stop_or_start => {
        tab.press("s")
        is_running = not is_running
      }
      :tick => tab.click("Birds")
      :tick_and_undo => for keys in ["1", "ctrl+z"] { tab.press(keys) }
      :reload => tab.reload()
    }

    seconds = 1 + dice.below(8)
    pass_seconds(seconds)
    if is_running { worked += seconds }
    for open in tabs {
      expect shown(open, ".puzzle-time") == "{wording.clock(worked)} | 0:00"
    }
  }
}

test "the chime keeps time with the hint when the device's clock is set forward"
    with Speaker = SilentSpeaker {} {
  set_time_limit(120s)
  tab = start_sample_clock()
  tab.click("Chime when a hint is due")
  pass_seconds(10)
  (jump, quiet_for) = each((2m, 49), (5m, 0))
  Device.time += jump
  pass_seconds(quiet_for)
  expect Speaker.ring.calls.size == 1
  for seconds in [2, 180] {
    pass_seconds(seconds)
    expect Speaker.ring.calls.size == 2 and tab.is_visible("I’ve given this hint")
  }
}

test "the chime keeps time with the reminder too" with Speaker = SilentSpeaker {} {
  set_time_limit(120s)
  tab = start_sample_clock()
  for control in ["Chime when a hint is due", "They’re doing legwork"] { tab.click(control) }
  pass_seconds(10)
  Device.time += 2m
  pass_seconds(469)
  expect Speaker.ring.calls.size == 1
  for seconds in [2, 125] {
    pass_seconds(seconds)
    expect Speaker.ring.calls.size == 2
  }
}

test "however the device's clock is moved, the chime rings once, as the hint or the reminder shows"
    with Speaker = SilentSpeaker {} {
  set_time_limit(120s)
  is_legwork = each(false, true)
  tab = start_sample_clock()
  if is_legwork { tab.press("l") }

  // Either one then has eight seconds to go.
  Device.time += if is_legwork { 591s } else { 171s }
  pass_seconds(1)
  tab.click("Chime when a hint is due")
  (jump, moved_at) = (each(-1h, -3s, 0s, 3.5s, 1h), each(3, 15))
  if jump >= 0s and each(false, true) { tab.hide() }
  for step in 0..24 {
    if step == moved_at { Device.time += jump }
    pass(500ms)
    expect Speaker.ring.calls.size == 1 + tab.count(css("blockquote, .still"))
  }

  expect Speaker.ring.calls.size == 2
}

// A hidden tab's short timers may be held up for a minute. Here they run, but see no time pass.
test "in a hidden tab, the chime doesn't wait for the page to read the clock again"
    with Speaker = SilentSpeaker {} {
  set_time_limit(120s)
  tab = start_sample_clock()
  (is_legwork, skipped) = each((false, 170s), (true, 590s))
  if is_legwork { tab.press("l") }
  Device.time += skipped
  tab.reload()
  tab.click("Chime when a hint is due")
  tab.hide()
  wait(9s)
  expect Speaker.ring.calls.size == 1
  wait(1s)
  expect Speaker.ring.calls.size == 2
}
