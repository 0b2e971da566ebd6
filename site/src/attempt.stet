// One team's attempt at one puzzle, and the rules for when it's offered a hint. Every time here is
// read from the puzzle's own clock, so nothing that happens elsewhere brings a hint nearer.
part attempt/offers
part attempt/waits
part attempt/requests
part attempt/ticks
part attempt/legwork
part attempt/corrections

import json { Json }
import ./progress { Reached, Seconds, came_in_order, still_needed, within_reach_since }
import ./puzzle { Id, Insight, Legwork, Minutes, Puzzle }
import ./spells { Edge, Spell, are_in_order, never_runs_back, reading_at, time_of, wait_clock }

pub const minute = 60

// The brief's rule: the team lacks the insight, and has all that it builds on. `offer` is proved to
// keep to it.
spec fn is_fitting(attempt: Attempt, insight: Insight) -> Bool {
  not attempt.reached.has(insight.id) and insight.needs.all(need => attempt.reached.has(need))
}

// `step` is the hint's position among its insight's hints.
pub data GivenHint is Json { insight: Id, step: Size, at: Seconds, was_asked_for: Bool = false }

pub data Note { at: Seconds, text: Text }

pub type Attempt {
  pub readonly puzzle: Puzzle,
  pub readonly elapsed: Seconds = 0,
  pub readonly reached: Reached = Map(),
  pub readonly given: List<GivenHint> = [],
  pub readonly holds: List<Seconds> = [],
  pub readonly notes: List<Note> = [],
  pub readonly spells: List<Spell> = [],
  // The insight that the team has asked about. It has no time, so it leaves no trace once it's
  // gone.
  pub readonly request: Id? = none,
  pub readonly is_solved: Bool = false,
}
  claim @elapsed >= 0
  claim every _, at in @reached { at <= @elapsed }
  claim every hint in @given { hint.at <= @elapsed }
  claim is_in_sequence(@given)
  claim are_in_order(@spells)
  claim every spell in @spells { spell.latest() <= @elapsed }
  claim not @is_solved or @spells.all(it => it.to is not none)
  // No hint is given during legwork, though a spell can begin in the second that one was given.
  // allow(slow-guard): each hint and each spell takes a press by the moderator, so there are few.
  claim every hint in @given {
    every spell in @spells { hint.at == spell.from or not spell.covers(hint.at) }
  }
  claim every method { remembers(old self, self) }

pub Attempt is Json

// Each insight's hints are given in order, and each of them once.
fn is_in_sequence(given: [GivenHint]) -> Bool {
  every i in 0..given.size {
    given[i].step == given[..i].count(it => it.insight == given[i].insight)
  }
}

// "Each once" also needs the record to last. Hints are only ever added to its end, and the puzzle
// that they came from stays as it was.
pub spec fn remembers(before: Attempt, after: Attempt) -> Bool {
  after.puzzle == before.puzzle
    and after.given.size >= before.given.size
    and every i in 0..before.given.size { after.given[i] == before.given[i] }
}

pub fn Attempt.new(take puzzle: Puzzle) -> Attempt { Attempt { puzzle } }

pub fn Attempt.hints_given(self, id: Id) -> Size { @given.count(it => it.insight == id) }

// The ticks, hints, holds, notes, spells and request are as they were, and so is whether it's
// solved.
pub spec fn changes_only_clock(before: Attempt, after: Attempt) -> Bool {
  identical(after, Attempt { ..before, elapsed: after.elapsed })
}

pub fn Attempt.work_for(edit self, time: Seconds) {
  require time >= 0

  @elapsed += time
}

pub fn Attempt.add_note(edit self, text: Str) { @notes.push(Note { at: @elapsed, text }) }

// Any spell and any request have ended, and nothing else has changed.
pub spec fn is_wrapped_up(before: Attempt, after: Attempt) -> Bool {
  ends_spell(before, after)
    and identical(after, Attempt { ..before, spells: after.spells, request: none })
}

pub fn Attempt.wrap_up(edit self) {
  claim is_wrapped_up(old self, self)

  @end_legwork()
  @request = none
}

pub fn Attempt.set_solved(edit self, is_solved: Bool) {
  if is_solved { @wrap_up() }
  @is_solved = is_solved
}
