import test_tabs { css, wait }
import ../device { SettableDevice, pass, pass_seconds }
import ../pages {
  ask, file_with_legwork, next_hint, shown, staff, start_sample_clock, start_sample_clock_on_birds,
  start_spring_clock, trips, trips_hint,
}

data SilentSpeaker {}

SilentSpeaker is Speaker {
  fn ring(self) {}
}

with test_tabs, Speaker = SilentSpeaker {}

test "the chime rings as it's turned on, and once when a hint falls due" {
  tab = start_spring_clock()
  tab.click("Chime when a hint is due")
  tab.click("Stop the clock")
  wait(5m)
  tab.click("Start the clock")
  wait(179s)
  expect Speaker.ring.calls.size == 1
  wait(1s)
  expect Speaker.ring.calls.size == 2
  wait(30s)
  tab.click("Chime when a hint is due")
  tab.click("I’ve given this hint")
  wait(3m)
  expect Speaker.ring.calls.size == 2
}

test "the chime rings once for the reminder, and not for a hint that legwork has held up" {
  set_time_limit(120s)
  tab = start_sample_clock_on_birds(file: file_with_legwork())
  tab.click("Chime when a hint is due")
  wait(10s)
  tab.click(staff)
  wait(299s)
  expect Speaker.ring.calls.size == 1
  wait(1s)
  expect Speaker.ring.calls.size == 2
  for control in [
    "Stop the clock",
    "Start the clock",
    "Move the team to Departures",
    "Move the team to Birds on the Wire",
    "Earlier: the start of the legwork",
    "Legwork’s done",
    "Undo legwork’s end",
  ] {
    wait(2s)
    tab.click(control)
  }

  wait(2s)
  expect Speaker.ring.calls.size == 2 and shown(tab, ".still") == "Still doing legwork?"
}

test "the chime rings if Earlier brings the reminder, but only if it's on" {
  set_time_limit(120s)
  tab = start_sample_clock_on_birds(file: file_with_legwork())
  is_wanted = each(true, false)
  if is_wanted { tab.click("Chime when a hint is due") }
  wait(30s)
  tab.click(staff)
  wait(280s)
  tab.click("Earlier: the start of the legwork")
  expect Speaker.ring.calls.size == if is_wanted { 2 } else { 0 }
  if not is_wanted { tab.click("Chime when a hint is due") }
  wait(30s)
  expect Speaker.ring.calls.size == if is_wanted { 2 } else { 1 }
}

test "the chime doesn't ring while a request is on offer, but does for the next hint" {
  set_time_limit(120s)
  tab = start_spring_clock()
  tab.click("Chime when a hint is due")
  wait(170s)
  tab.click(each("They asked: Birds", "They asked: Order"))
  wait(20s)
  tab.click("I’ve given this hint")
  wait(59s)
  expect Speaker.ring.calls.size == 1
  wait(61s)
  expect Speaker.ring.calls.size == 2
}

test "the chime keeps time with the hint when the device's clock is set forward"
    with Device = SettableDevice {} {
  set_time_limit(120s)
  tab = start_sample_clock()
  tab.click("Chime when a hint is due")
  pass_seconds(10)
  (jump, quiet_for) = each((2m, 49), (5m, 0))
  Device.time += jump
  pass_seconds(quiet_for)
  expect Speaker.ring.calls.size == 1
  for seconds in [2, 180] {
    pass_seconds(seconds)
    expect Speaker.ring.calls.size == 2 and tab.is_visible("I’ve given this hint")
  }
}

test "the chime keeps time with the reminder when the device's clock is set forward"
    with Device = SettableDevice {} {
  set_time_limit(120s)
  tab = start_sample_clock()
  for control in ["Chime when a hint is due", "They’re doing legwork"] { tab.click(control) }
  pass_seconds(10)
  Device.time += 2m
  pass_seconds(469)
  expect Speaker.ring.calls.size == 1
  for seconds in [2, 125] {
    pass_seconds(seconds)
    expect Speaker.ring.calls.size == 2
  }
}

test "however the device's clock is moved, the chime rings once, as the hint or the reminder shows"
    with Device = SettableDevice {} {
  set_time_limit(120s)
  is_legwork = each(false, true)
  tab = start_sample_clock()
  if is_legwork { tab.press("l") }

  // Either one then has eight seconds to go.
  Device.time += if is_legwork { 591s } else { 171s }
  pass_seconds(1)
  tab.click("Chime when a hint is due")
  (jump, moved_at) = (each(-1h, -3s, 0s, 3.5s, 1h), each(3, 15))
  if jump >= 0s and each(false, true) { tab.hide() }
  for step in 0..24 {
    if step == moved_at { Device.time += jump }
    pass(500ms)
    expect Speaker.ring.calls.size == 1 + tab.count(css("blockquote, .still"))
  }

  expect Speaker.ring.calls.size == 2
}

// A hidden tab's short timers may be held up for a minute. Here they run, but see no time pass.
test "in a hidden tab, the chime doesn't wait for the page to read the clock again"
    with Device = SettableDevice {} {
  set_time_limit(120s)
  tab = start_sample_clock()
  (is_legwork, skipped) = each((false, 170s), (true, 590s))
  if is_legwork { tab.press("l") }
  Device.time += skipped
  tab.reload()
  tab.click("Chime when a hint is due")
  tab.hide()
  wait(9s)
  expect Speaker.ring.calls.size == 1
  wait(1s)
  expect Speaker.ring.calls.size == 2
}

test "a reload turns the chime off and drops an unanswered tick, but keeps the request" {
  tab = start_sample_clock()
  tab.click("Chime when a hint is due")
  wait(1m)
  ask(tab, trips)
  wait(10s)
  tab.click(trips)
  wait(5s)
  expect tab.is_visible("Did you give this hint?") and Speaker.ring.calls.size == 1
  tab.reload()
  expect tab.count(css("dialog, .is-reached")) == 0
  expect shown(tab, ".asked") == "They asked" and next_hint(tab) == trips_hint
  expect tab.attribute("Chime when a hint is due", "aria-pressed") == "false"
}
