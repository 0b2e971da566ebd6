// The time of day, as the page last read it from the device.
import ./device { Device }
import ./history
import ./playtest { WallTime }
import ./questions
import ./saves

pub var now = wall_time()

fn wall_time() -> WallTime { WallTime(Device.now().seconds()) }

// Goes by the device's clock from now on, even if it has been set back.
pub fn start_afresh() { @now = wall_time() }

// If the device's clock has been set back, this saves the time that was counted before that, and
// counts on from the new reading. Undo's versions go by the old clock, so they're forgotten.
pub fn read_clock() {
  before = @now
  @now = wall_time()
  playtest = saves.tests.value.under_way else return
  (counted_to, time) = (max(before, playtest.counted_to), @now)
  if time >= counted_to { return }
  history.end(:clock_set_back)
  saves.tests.change(it => {
    // Another tab may have got there first.
    if it.under_way == playtest { it.under_way = playtest.as_of(counted_to).as_of(time) }
  })
}

// The clock is read each second while a time on the screen may be growing.
task keep_time {
  loop {
    await until (saves.tests.value.under_way?.is_running else false)
      or questions.undo.subject is not none
      or questions.test_clashes.subject is not none
    read_clock()
    await sleep(1s - Duration.from_ms(Device.now().ms() % 1000))
  }
}

// Waits until the device's clock has been read at this time or later.
pub fn reach(time: Int) { await until @now >= time }
