// The waits before a hint that the team hasn't asked for, and which hint is next.
part of attempt

// After any hint, the team gets this long to think before it's offered another.
pub const breather = minute

// How long hints are held when the moderator can hear that the team is close.
pub const hold_length = 2 * minute

pub data Countdown { insight: Insight, step: Size, from: Seconds, due: Seconds }

// The time between these two that counts toward a wait, which is all but the legwork.
pub spec fn time_waited(attempt: Attempt, from: Int, to: Int) -> Int {
  reading_at(attempt.spells, to) - reading_at(attempt.spells, from)
}

pub fn Attempt.waited(self, from: Seconds, to: Seconds) -> Seconds {
  claim result == time_waited(self, from, to)

  wait_clock(@spells, to) - wait_clock(@spells, from)
}

// When a wait of this length is over. It's none if an open spell is holding it up.
pub fn Attempt.wait_ends(self, from: Seconds, length: Seconds) -> Seconds? {
  claim every time: Seconds {
    (result is some(end) and end <= time) == (time_waited(self, from, time) >= length)
  }

  claim is_in_legwork(self) or result is not none

  time_of(@spells, wait_clock(@spells, from) + length)
}

// The author's whole wait comes after each prerequisite, and after each earlier hint.
spec fn is_patient(attempt: Attempt, next: Countdown) -> Bool {
  next.insight.hints.get(next.step) is some(hint)
    and time_waited(attempt, 0, next.due) >= hint.wait * 60
    and next.insight.needs.all(need => {
      attempt.reached.get(need) is some(at) and time_waited(attempt, at, next.due) >= hint.wait * 60
    })
    and attempt.given.all(
      it => it.insight != next.insight.id or time_waited(attempt, it.at, next.due) >= hint.wait * 60
    )
}

// The insight has a hint left, and the author's wait for it is over by this time.
spec fn has_waited(attempt: Attempt, insight: Insight, time: Int) -> Bool {
  insight.hints.get(attempt.given.count(it => it.insight == insight.id)) is some(hint)
    and time_waited(attempt, 0, time) >= hint.wait * 60
    and insight.needs.all(
      need => attempt.reached.get(need) is some(at)
        and time_waited(attempt, at, time) >= hint.wait * 60
    )
    and attempt.given.all(
      it => it.insight != insight.id or time_waited(attempt, it.at, time) >= hint.wait * 60
    )
}

// The team still has some of its minute after a hint, or of its two after "They're close".
spec fn is_left_to_think(attempt: Attempt, time: Int) -> Bool {
  attempt.given.any(it => time_waited(attempt, it.at, time) < 60)
    or attempt.holds.any(start => time_waited(attempt, start, time) < 120)
}

// The hint whose wait ends first. In a tie, it's the one that the author listed first. A request
// doesn't change this, but takes its place in `offer`.
pub fn Attempt.next_hint(self) -> Countdown? {
  claim if result is some(next) {
    not @is_solved and is_fitting(self, next.insight) and @puzzle.insights.has(next.insight)
  }

  claim if result is some(next) {
    next.step == @given.count(it => it.insight == next.insight.id) and is_patient(self, next)
  }

  claim if is_in_legwork(self) { result is none }

  // Hints never come in a heap.
  claim if result is some(next) { @given.all(it => next.due >= it.at + 60) }

  // A team that's close isn't interrupted, and one that has skipped ahead isn't sent backward.
  spec needed = still_needed(@puzzle, @reached)
  claim if result is some(next) { not is_left_to_think(self, next.due) }
  claim if result is some(next) { needed.has(next.insight.id) }

  // The hint couldn't have come a second sooner, and no other's wait ends before its own.
  claim if result is some(next) {
    is_left_to_think(self, next.due - 1) or not has_waited(self, next.insight, next.due - 1)
  }

  claim if result is some(next) {
    every other in @puzzle.insights {
      every time: Seconds {
        if needed.has(other.id) and has_waited(self, other, time) {
          has_waited(self, next.insight, time)
        }
      }
    }
  }

  // And the team is never left without a countdown while there's a hint that it could use.
  claim if result is none and not @is_solved and not is_in_legwork(self) {
    every insight in @puzzle.insights {
      if is_fitting(self, insight) and needed.has(insight.id) {
        @given.count(it => it.insight == insight.id) >= insight.hints.size
      }
    }
  }

  proof never_runs_back(@spells)
  first = try @countdowns().min_by(it => it.due)
  Countdown { ..first, due: max(first.due, try time_of(@spells, @quiet_until())) }
}

// Each insight's own countdown, before any breather or hold.
fn Attempt.countdowns(self) -> List<Countdown> {
  if @is_solved or @open_spell() is not none { return [] }
  needed = still_needed(@puzzle, @reached)
  @puzzle.insights.filter(it => needed.has(it.id)).filter_map(it => @countdown_for(it))
}

fn Attempt.countdown_for(self, insight: Insight) -> Countdown? {
  claim if result is some(next) { is_patient(self, next) }
  claim if result is some(next) {
    next.insight == insight and next.step == @given.count(it => it.insight == insight.id)
  }

  claim every time: Seconds {
    has_waited(self, insight, time) == (result is some(next) and next.due <= time)
  }

  proof never_runs_back(@spells)
  step = @hints_given(insight.id)
  hint = try insight.hints.get(step)
  from = try @waiting_since(insight)
  Countdown { insight, step, from, due: try @wait_ends(from, hint.wait * minute) }
}

// The time at which the wait for this insight's next hint began.
fn Attempt.waiting_since(self, insight: Insight) -> Seconds? {
  claim (result is none) == (within_reach_since(insight, @reached) is none)
  claim if result is some(from) and within_reach_since(insight, @reached) is some(since) {
    from >= since
      and @given.all(it => it.insight != insight.id or from >= it.at)
      and (from == since or @given.any(it => it.insight == insight.id and from == it.at))
  }

  var latest = try within_reach_since(insight, @reached)
  for hint in @given {
    if hint.insight == insight.id { latest = max(latest, hint.at) }
  }

  latest
}

// What the wait clock reads at the end of the latest breather or hold.
fn Attempt.quiet_until(self) -> Seconds {
  claim every hint in @given { result >= reading_at(@spells, hint.at) + breather }
  claim every start in @holds { result >= reading_at(@spells, start) + hold_length }
  claim result == 0
    or @given.any(it => result == reading_at(@spells, it.at) + breather)
    or @holds.any(start => result == reading_at(@spells, start) + hold_length)

  var until = 0
  for hint in @given { until = max(until, wait_clock(@spells, hint.at) + breather) }
  for start in @holds { until = max(until, wait_clock(@spells, start) + hold_length) }
  until
}
