// What a first visit has to try.
import ./hunt { Hunt }
import ./playtest { Act, Booking, Playtest, WallTime }
import ./progress { Seconds }

const hunt_file: Str = embed "sample_hunt.json"

pub fn sample_hunt() -> Hunt {
  Hunt.from_file(hunt_file) catch _ { panic("the sample hunt is well formed") }
}

// For each puzzle, what the moderator recorded, and how long after the thing before.
const story: List<List<(Seconds, Act)>> = [
  [
    (95, :tick(1)),
    (70, :note("They tried adding up the departure times.")),
    (140, :give(2, 0)),
    (45, :tick(2)),
    (20, :give(3, 0)),
    (185, :give(3, 1)),
    (35, :note("Nobody had noticed the platform column. It may be too faint.")),
    (30, :tick(3)),
    (80, :tick(4)),
    (45, :solve),
  ],
  [
    (130, :tick(1)),
    (150, :tick(3)),
    (15, :note("They tried both clefs, and never looked at the cat.")),
    (25, :solve),
  ],
  [
    (60, :tick(1)),
    (215, :tick(3)),
    (90, :hold),
    (150, :give(2, 0)),
    (190, :give(2, 1)),
    (55, :tick(2)),
    (105, :tick(4)),
    (40, :solve),
  ],
]

pub fn sample_playtest() -> Playtest {
  var now: WallTime = 1_794_079_800
  hunt = sample_hunt()
  booking = Booking { id: 0, team: "a sample team", hunt: hunt.label() }
  var playtest = Playtest.begin(booking, hunt.puzzles, now) else panic("the sample has puzzles")
  for puzzle, acts in story {
    playtest.turn_to(puzzle, true, now)
    for (delay, act) in acts {
      now += delay
      playtest.record(act, now)
    }
  }

  playtest
}
