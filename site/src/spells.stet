// A puzzle's spells of legwork, and how they hold up its waits. Every wait is timed on the wait
// clock, which is the puzzle's own clock with the legwork left out.
import json { Json }
import ./progress { Seconds }
import ./puzzle { Id }

// `to` is none while the spell is open. `insight` is the one whose tick began it, if any did.
pub data Spell is Json { from: Seconds, to: Seconds? = none, insight: Id? = none }

pub type Edge = start | end

// Whether the second that begins at this time is part of the spell.
pub fn Spell.covers(self, time: Seconds) -> Bool {
  @from <= time and not (@to is some(end) and end <= time)
}

// How much of the spell had passed by this time.
pub fn Spell.length_at(self, time: Seconds) -> Seconds { max(min(@to else time, time) - @from, 0) }

// The last thing that was recorded about the spell.
pub fn Spell.latest(self) -> Seconds { @to else @from }

// Each spell has ended by the time that the next begins, so they never overlap.
pub fn are_in_order(spells: [Spell]) -> Bool {
  every i in 0..spells.size {
    0 <= spells[i].from <= spells[i].latest()
      and every j in 0..i { spells[j].to is some(end) and end <= spells[i].from }
  }
}

// Reading a save relies on are_in_order too, so this says what it's for.
pub proof fn never_overlap(spells: [Spell], second: Int) {
  require are_in_order(spells)

  claim every i in 0..spells.size {
    every j in 0..i {
      not (was_legwork([spells[i]], second) and was_legwork([spells[j]], second))
    }
  }
}

spec fn part_before(spell: Spell, time: Int) -> Int {
  if time <= spell.from {
    0
  } else if spell.to is some(end) and end < time {
    max(end - spell.from, 0)
  } else {
    time - spell.from
  }
}

// What the wait clock read at this time.
pub spec fn reading_at(spells: [Spell], time: Int) -> Int {
  time - spells.sum(it => part_before(it, time))
}

pub fn wait_clock(spells: [Spell], time: Seconds) -> Seconds {
  claim result == reading_at(spells, time)

  time - spells.sum(it => it.length_at(time))
}

// The first time at which the wait clock has this reading, unless an open spell is in the way.
pub fn time_of(spells: [Spell], reading: Seconds) -> Seconds? {
  proved require are_in_order(spells)

  claim every time: Int {
    (result is some(first) and first <= time) == (reading <= reading_at(spells, time))
  }

  claim if spells.all(it => it.to is not none) { result is not none }

  var first = reading
  for i, spell in spells {
    invariant every time: Int {
      (first <= time) == (reading <= reading_at(spells[..i], time))
    }

    // The earlier spells are over when this one begins, and the later ones begin after it's over.
    prove every time: Int {
      if spell.from <= time {
        reading_at(spells[..i], time) == reading_at(spells[..i], spell.from) + time - spell.from
      }
    } by {
      if spell.from <= time { runs_between_spells(spells[..i], spell.from, time) }
    }

    prove every time: Int {
      reading_at(spells[..i + 1], time) == reading_at(spells[..i], time) - part_before(spell, time)
    }

    if spell.from < first { first += (try spell.to) - spell.from }
  }

  first
}

pub spec fn was_legwork(spells: [Spell], second: Int) -> Bool {
  spells.any(it => it.from <= second and not (it.to is some(end) and end <= second))
}

// Every claim about a wait goes by reading_at, so this says what it's for. The wait clock stands
// still in each second of legwork, and counts every other.
pub proof fn leaves_out_legwork(spells: [Spell], time: Int) {
  require are_in_order(spells)

  claim reading_at(spells, 0) == 0
  claim reading_at(spells, time + 1) - reading_at(spells, time)
    == if was_legwork(spells, time) { 0 } else { 1 }

  claim if spells.is_empty() { reading_at(spells, time) == time }

  if not spells.is_empty() { leaves_out_legwork(spells[..spells.size - 1], time) }
}

pub proof fn runs_between_spells(spells: [Spell], from: Int, to: Int) {
  require are_in_order(spells) and from <= to

  claim 0 <= reading_at(spells, to) - reading_at(spells, from) <= to - from
  claim if every second in from..to { not was_legwork(spells, second) } {
    reading_at(spells, to) - reading_at(spells, from) == to - from
  }

  decreases to - from

  if from < to {
    runs_between_spells(spells, from, to - 1)
    leaves_out_legwork(spells, to - 1)
  }
}

pub proof fn never_runs_back(spells: [Spell]) {
  require are_in_order(spells)

  claim reading_at(spells, 0) == 0
  claim every from: Int {
    every to: Int {
      from > to or reading_at(spells, from) <= reading_at(spells, to)
    }
  }

  prove every from: Int {
    every to: Int {
      from > to or reading_at(spells, from) <= reading_at(spells, to)
    }
  } by {
    if from <= to { runs_between_spells(spells, from, to) }
  }
}
