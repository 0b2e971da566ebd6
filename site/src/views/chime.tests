import test_tabs { wait }
import ../pages { file_with_legwork, shown, staff, start_sample_clock_on_birds, start_spring_clock }

pub data SilentSpeaker {}

pub SilentSpeaker is Speaker {
  fn ring(self) {}
}

test "the chime rings as it's turned on, and once when a hint falls due"
    with test_tabs, Speaker = SilentSpeaker {} {
  tab = start_spring_clock()
  tab.click("Chime when a hint is due")
  tab.click("Stop the clock")
  wait(5m)
  tab.click("Start the clock")
  wait(179s)
  expect Speaker.ring.calls.size == 1
  wait(1s)
  expect Speaker.ring.calls.size == 2
  wait(30s)
  tab.click("Chime when a hint is due")
  tab.click("I’ve given this hint")
  wait(3m)
  expect Speaker.ring.calls.size == 2
}

test "the chime rings once for the reminder, and not for a hint that legwork has held up"
    with test_tabs, Speaker = SilentSpeaker {} {
  set_time_limit(120s)
  tab = start_sample_clock_on_birds(file: file_with_legwork())
  tab.click("Chime when a hint is due")
  wait(10s)
  tab.click(staff)
  wait(299s)
  expect Speaker.ring.calls.size == 1
  wait(1s)
  expect Speaker.ring.calls.size == 2
  for control in [
    "Stop the clock",
    "Start the clock",
    "Move the team to Departures",
    "Move the team to Birds on the Wire",
    "Earlier: the start of the legwork",
    "Legwork’s done",
    "Undo legwork’s end",
  ] {
    wait(2s)
    tab.click(control)
  }

  wait(2s)
  expect Speaker.ring.calls.size == 2 and shown(tab, ".still") == "Still doing legwork?"
}

test "the chime rings if Earlier brings the reminder, but only if it's on"
    with test_tabs, Speaker = SilentSpeaker {} {
  set_time_limit(120s)
  tab = start_sample_clock_on_birds(file: file_with_legwork())
  is_wanted = each(true, false)
  if is_wanted { tab.click("Chime when a hint is due") }
  wait(30s)
  tab.click(staff)
  wait(280s)
  tab.click("Earlier: the start of the legwork")
  expect Speaker.ring.calls.size == if is_wanted { 2 } else { 0 }
  if not is_wanted { tab.click("Chime when a hint is due") }
  wait(30s)
  expect Speaker.ring.calls.size == if is_wanted { 2 } else { 1 }
}

test "the chime doesn't ring while a request is on offer, but does for the next hint"
    with test_tabs, Speaker = SilentSpeaker {} {
  set_time_limit(120s)
  tab = start_spring_clock()
  tab.click("Chime when a hint is due")
  wait(170s)
  tab.click(each("They asked: Birds", "They asked: Order"))
  wait(20s)
  tab.click("I’ve given this hint")
  wait(59s)
  expect Speaker.ring.calls.size == 1
  wait(61s)
  expect Speaker.ring.calls.size == 2
}
