// The moderator's desk has the test that's under way. A change is saved with the time of day, so a
// running clock carries on through a reload or a locked phone.
import json { Json }
import storage
import ./hunt { Hunt }
import ./playtest { Act, Booking, Playtest, WallTime }

data Playtests is Json { under_way: Playtest? = none, begun: Int = 0 }

live saved = storage.slot("playtests", Playtests {}, area: :unsent)

var now = wall_time()

pub live under_way = @saved.value.under_way.map(it => it.as_of(@now))

fn wall_time() -> WallTime { WallTime(Clock.now().seconds()) }

task keep_time {
  run while @saved.value.under_way?.is_running else false

  loop {
    @now = wall_time()
    await sleep(1s - Duration.from_ms(Clock.now().ms() % 1000))
  }
}

pub fn begin(hunt: Hunt, team: Str) {
  @now = wall_time()
  started = @now
  @saved.change(it => {
    if it.under_way is not none { return }
    it.begun += 1
    name: Text = if team.is_blank() { "Team {it.begun}" } else { team.trim() }
    booking = Booking { id: it.begun, team: name, hunt: hunt.label() }
    it.under_way = Playtest.begin(booking, hunt.puzzles_to_test(), started)
  })
}

fn change(make_change: fn(edit Playtest, WallTime)) {
  var changed = copy (@saved.value.under_way else return)
  @now = wall_time()
  make_change(edit changed, @now)
  @saved.change(it => it.under_way = copy changed)
}

pub fn record(act: Act) { change((it, time) => it.record(act, time)) }

pub fn turn_to(puzzle: Size, is_working: Bool) {
  change((it, time) => it.turn_to(puzzle, is_working, time))
}
