// Moving a tick, a spell or the clock back, after a late press or a forgotten break.
part of attempt

pub const backdate_step = 30

// A tick can be moved back as far as its insight's last hint or last prerequisite. Any further
// would turn a helped insight into an unaided one, or invent a skip.
spec fn can_move_back(attempt: Attempt, insight: Insight, from: Int, to: Int) -> Bool {
  to >= 0
    and not attempt.given.any(it => it.insight == insight.id and to < it.at <= from)
    and not insight.needs.any(need => attempt.reached.get(need) is some(at) and to < at <= from)
}

pub fn Attempt.room_to_backdate(self, insight: Insight) -> Seconds {
  claim result >= 0
  claim if @reached.get(insight.id) is some(at) {
    (result == 0 or can_move_back(self, insight, at, at - result))
      and not can_move_back(self, insight, at, at - result - 1)
  } else {
    result == 0
  }

  at = @reached.get(insight.id) else return 0
  var limits = insight.needs.filter_map(need => @reached.get(need))
  limits.append(@given.filter(it => it.insight == insight.id).map(it => it.at))
  max(at - (limits.filter(limit => 0 <= limit <= at).max() else 0), 0)
}

// The tick goes back by 30 seconds, or by as much of that as it can.
pub spec fn is_backdated(before: Attempt, after: Attempt, id: Id) -> Bool {
  if before.reached.get(id) is some(from)
      and before.puzzle.insights.first_where(it => it.id == id) is some(insight) {
    changes_one_tick(before, after, id)
      and after.spells == before.spells
      and after.request == before.request
      and after.reached.get(id) is some(to)
      and from - 30 <= to <= from
      and (to == from or can_move_back(before, insight, from, to))
      and (to == from - 30 or not can_move_back(before, insight, from, to - 1))
  } else {
    identical(after, before)
  }
}

pub fn Attempt.backdate(edit self, id: Id) {
  claim is_backdated(old self, self, id)

  // The report never gains a skip, for this insight or for any other.
  claim every insight in @puzzle.insights {
    every need in insight.needs {
      if came_in_order(old @reached, need, insight.id) { came_in_order(@reached, need, insight.id) }
    }
  }

  // Nor does it show a hint for an insight that the team already had.
  claim every hint in @given {
    if (old @reached).get(hint.insight) is some(from) and hint.at <= from {
      @reached.get(hint.insight) is some(to) and hint.at <= to
    }
  }

  insight = @puzzle.insights.first_where(it => it.id == id) else return
  at = @reached.get(id) else return
  @reached[id] = at - min(backdate_step, @room_to_backdate(insight))
}

// The latest spell's start can be moved back as far as a hint, a hold or the spell before it.
spec fn can_start_at(attempt: Attempt, from: Int, to: Int) -> Bool {
  to >= 0
    and not attempt.given.any(it => to < it.at <= from)
    and not attempt.holds.any(start => to < start <= from)
    and every i in 0..attempt.spells.size - 1 { attempt.spells[i].to is some(end) and end <= to }
}

pub fn Attempt.room_to_backdate_spell(self, edge: Edge) -> Seconds {
  claim if @spells.last() is some(spell) {
    match edge {
      :start => result >= 0
        and can_start_at(self, spell.from, spell.from - result)
        and not can_start_at(self, spell.from, spell.from - result - 1)
      :end => result == spell.latest() - spell.from
    }
  } else {
    result == 0
  }

  spell = @spells.last() else return 0
  if edge == :end { return spell.latest() - spell.from }
  var limits = @given.map(it => it.at) + @holds
  if @spells.size > 1 { limits.push(@spells[@spells.size - 2].latest()) }
  spell.from - (limits.filter(limit => 0 <= limit <= spell.from).max() else 0)
}

// That edge of the latest spell goes back by 30 seconds, or by as much of that as it can.
pub spec fn is_spell_backdated(before: Attempt, after: Attempt, edge: Edge) -> Bool {
  after.spells.size == before.spells.size and every i, was in before.spells {
    now = after.spells[i]
    if i < before.spells.size - 1 {
      now == was
    } else if edge == :start {
      now == Spell { ..was, from: now.from }
        and was.from - 30 <= now.from <= was.from
        and can_start_at(before, was.from, now.from)
        and (now.from == was.from - 30 or not can_start_at(before, was.from, now.from - 1))
    } else if was.to is some(end) {
      now == Spell { ..was, to: now.to } and now.to is some(to) and to == max(end - 30, was.from)
    } else {
      now == was
    }
  }
}

pub spec fn changes_only_spells(before: Attempt, after: Attempt) -> Bool {
  identical(after, Attempt { ..before, spells: after.spells })
}

pub fn Attempt.backdate_spell(edit self, edge: Edge) {
  claim is_spell_backdated(old self, self, edge) and changes_only_spells(old self, self)

  step = min(backdate_step, @room_to_backdate_spell(edge))
  if step == 0 { return }
  edit spell = @spells[@spells.size - 1]
  match edge {
    :start => spell.from -= step
    :end => spell.to = spell.latest() - step
  }
}

// Winding the clock back to this time would pass its start, or a tick, a hint, a hold, a note,
// or either end of a spell.
spec fn is_too_far_back(attempt: Attempt, time: Int) -> Bool {
  time < 0
    or attempt.reached.any((_, at) => time < at)
    or attempt.given.any(it => time < it.at)
    or attempt.holds.any(start => time < start)
    or attempt.notes.any(it => time < it.at)
    or attempt.spells.any(it => time < it.from or (it.to is some(end) and time < end))
}

// The time since anything was recorded.
pub fn Attempt.room_to_wind_back(self) -> Seconds {
  claim 0 <= result <= @elapsed
  claim every _, at in @reached { at <= @elapsed - result }
  claim every hint in @given { hint.at <= @elapsed - result }
  claim result == 0 or not is_too_far_back(self, @elapsed - result)
  claim is_too_far_back(self, @elapsed - result - 1)

  var latest = 0
  for _, at in @reached { latest = max(latest, at) }
  for hint in @given { latest = max(latest, hint.at) }
  for start in @holds { latest = max(latest, start) }
  for note in @notes {
    invariant @holds.all(start => start <= latest)

    latest = max(latest, note.at)
  }

  max(@elapsed - max(latest, @spells.last()?.latest() else 0), 0)
}

// The clock goes back by all of those minutes, or by as much of them as it can.
pub spec fn is_wound_back(before: Attempt, after: Attempt, minutes: Int) -> Bool {
  wanted = before.elapsed - minutes * 60
  changes_only_clock(before, after)
    and wanted <= after.elapsed <= before.elapsed
    and (after.elapsed == before.elapsed or not is_too_far_back(before, after.elapsed))
    and (after.elapsed == wanted or is_too_far_back(before, after.elapsed - 1))
}

// Takes off time in which the clock was left running while the team was away.
pub fn Attempt.wind_back(edit self, minutes: Minutes) {
  claim is_wound_back(old self, self, minutes)

  @elapsed -= min(minutes * minute, @room_to_wind_back())
}
