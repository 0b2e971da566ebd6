import test_tabs { wait }
import ../pages { begin_test }

data SilentSpeaker {}

SilentSpeaker is Speaker {
  fn ring(self) {}
}

test "the chime rings as it's turned on, and once when a hint falls due"
    with test_tabs, Speaker = SilentSpeaker {} {
  tab = begin_test()
  tab.click("Chime when a hint is due")
  tab.click("Stop the clock")
  wait(5m)
  tab.click("Start the clock")
  wait(179s)
  expect Speaker.ring.calls.size == 1
  wait(1s)
  expect Speaker.ring.calls.size == 2
  wait(30s)
  tab.click("Chime when a hint is due")
  tab.click("I’ve given this hint")
  wait(3m)
  expect Speaker.ring.calls.size == 2
}
