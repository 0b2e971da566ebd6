import test_tabs { wait }
import ./pages { begin_test, shown }

shared type SettableDevice { time: Moment = Moment.from_seconds(1_800_000_000) }

SettableDevice is Device {
  fn now(self) -> Moment { @time }
}

with test_tabs, Device = SettableDevice {}

fn pass_seconds(count: Int) {
  for _ in 0..count {
    Device.time += 1s
    wait(1s)
  }
}

test "the countdown carries on when the device's clock is set back" {
  tab = begin_test()
  pass_seconds(120)
  Device.time -= 1h
  pass_seconds(31)
  expect shown(tab, ".puzzle-time, .countdown") == "2:30 | 0:00 | 0:30"
}
