// A puzzle's spells of legwork, and how they hold up its waits. Every wait is timed on the wait
// clock, which is the puzzle's own clock with the legwork left out.
import json { Json }
import ./progress { Seconds }
import ./puzzle { Id }

// `to` is none while the spell is open. `insight` is the one whose tick began it, if any did.
pub data Spell is Json { from: Seconds, to: Seconds? = none, insight: Id? = none }

pub type Edge = start | end

// Whether the second that begins at this time is part of the spell.
pub fn Spell.covers(self, time: Seconds) -> Bool {
  @from <= time and not (@to is some(end) and end <= time)
}

// How much of the spell had passed by this time.
pub fn Spell.length_at(self, time: Seconds) -> Seconds { max(min(@to else time, time) - @from, 0) }

// The last thing that was recorded about the spell.
pub fn Spell.latest(self) -> Seconds { @to else @from }

// Each spell has ended by the time that the next begins, so they never overlap.
pub fn are_in_order(spells: [Spell]) -> Bool {
  every i in 0..spells.size {
    0 <= spells[i].from <= spells[i].latest()
      and every j in 0..i { spells[j].to is some(end) and end <= spells[i].from }
  }
}

// What the wait clock read at this time.
pub fn wait_clock(spells: [Spell], time: Seconds) -> Seconds {
  time - spells.sum(it => it.length_at(time))
}

// The first time at which the wait clock has this reading. It's none if an open spell is in the
// way.
pub fn time_of(spells: [Spell], reading: Seconds) -> Seconds? {
  proved require are_in_order(spells)

  claim every time: Seconds {
    (result is some(first) and first <= time) == (reading <= wait_clock(spells, time))
  }

  claim if spells.all(it => it.to is not none) { result is not none }

  var first = reading
  for spell in spells {
    if spell.from < first { first += (try spell.to) - spell.from }
  }

  first
}

// The hints, the report and their claims all go by wait_clock, so this says what it's for. It
// stands still in each second of legwork, and counts every other.
pub proof fn leaves_out_legwork(spells: [Spell], time: Seconds) {
  require are_in_order(spells)

  claim wait_clock(spells, 0) == 0
  claim wait_clock(spells, time + 1) - wait_clock(spells, time)
    == if spells.any(it => it.covers(time)) { 0 } else { 1 }

  claim if spells.is_empty() { wait_clock(spells, time) == time }
}
