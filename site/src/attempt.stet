// One team's attempt at one puzzle, and the rules for when it's offered a hint. Every time here is
// read from the puzzle's own clock, so nothing that happens elsewhere brings a hint nearer.
import json { Json }
import ./progress { Reached, Seconds, came_in_order, still_needed, within_reach_since }
import ./puzzle { Id, Insight, Legwork, Minutes, Puzzle }
import ./spells { Edge, Spell, are_in_order, never_runs_back, reading_at, time_of, wait_clock }

pub const minute = 60

// After any hint, the team gets this long to think before it's offered another.
pub const breather = minute

// How long hints are held when the moderator can hear that the team is close.
pub const hold_length = 2 * minute

pub const backdate_step = 30

// The minutes that a spell is expected to take if the moderator began it.
const usual_legwork = 10

// `step` is the hint's position among its insight's hints.
pub data GivenHint is Json { insight: Id, step: Size, at: Seconds, was_asked_for: Bool = false }

pub data Note { at: Seconds, text: Text }

pub data Countdown { insight: Insight, step: Size, from: Seconds, due: Seconds }

// The hint that the moderator can give now, because its countdown has ended or they asked for it.
pub data Offer { insight: Insight, step: Size, is_asked_for: Bool }

pub type Attempt {
  pub readonly puzzle: Puzzle,
  pub readonly elapsed: Seconds = 0,
  pub readonly reached: Reached = Map(),
  pub readonly given: List<GivenHint> = [],
  pub readonly holds: List<Seconds> = [],
  pub readonly notes: List<Note> = [],
  pub readonly spells: List<Spell> = [],
  // The insight that the team has asked about. It has no time, so it leaves no trace once it's
  // gone.
  pub readonly request: Id? = none,
  pub readonly is_solved: Bool = false,
}
  claim @elapsed >= 0
  claim every _, at in @reached { at <= @elapsed }
  claim every hint in @given { hint.at <= @elapsed }
  claim is_in_sequence(@given)
  claim are_in_order(@spells)
  claim every spell in @spells { spell.latest() <= @elapsed }
  claim not @is_solved or @spells.all(it => it.to is not none)
  // No hint is given during legwork, though a spell can begin in the second that one was given.
  // allow(slow-guard): each hint and each spell takes a press by the moderator, so there are few.
  claim every hint in @given {
    every spell in @spells { hint.at == spell.from or not spell.covers(hint.at) }
  }
  claim every method { remembers(old self, self) }

pub Attempt is Json

// Each insight's hints are given in order, and each of them once.
fn is_in_sequence(given: [GivenHint]) -> Bool {
  every i in 0..given.size {
    given[i].step == given[..i].count(it => it.insight == given[i].insight)
  }
}

// "Each once" also needs the record to last. Hints are only ever added to its end, and the puzzle
// that they came from stays as it was.
pub spec fn remembers(before: Attempt, after: Attempt) -> Bool {
  after.puzzle == before.puzzle
    and after.given.size >= before.given.size
    and every i in 0..before.given.size { after.given[i] == before.given[i] }
}

// The ticks, hints, holds, notes, spells and request are as they were, and so is whether it's
// solved.
pub spec fn changes_only_clock(before: Attempt, after: Attempt) -> Bool {
  identical(after, Attempt { ..before, elapsed: after.elapsed })
}

pub spec fn changes_only_spells(before: Attempt, after: Attempt) -> Bool {
  identical(after, Attempt { ..before, spells: after.spells })
}

pub spec fn changes_only_request(before: Attempt, after: Attempt) -> Bool {
  identical(after, Attempt { ..before, request: after.request })
}

// They have the same clock, ticks, holds and spells, whatever their requests and hints.
pub spec fn differs_only_in_help(one: Attempt, other: Attempt) -> Bool {
  identical(other, Attempt { ..one, request: other.request, given: other.given })
}

// Every other insight is ticked or not as it was, at the same time, and nothing else has changed
// but perhaps the spells and the request.
pub spec fn changes_one_tick(before: Attempt, after: Attempt, id: Id) -> Bool {
  identical(after, Attempt {
    ..before,
    reached: after.reached,
    spells: after.spells,
    request: after.request,
  })
    and every other: Id {
      other == id or after.reached.get(other) == before.reached.get(other)
    }
}

pub fn Attempt.new(take puzzle: Puzzle) -> Attempt { Attempt { puzzle } }

pub fn Attempt.work_for(edit self, time: Seconds) {
  require time >= 0

  @elapsed += time
}

// A new tick begins the insight's legwork, if it has any.
pub spec fn follows_tick(before: Attempt, after: Attempt, id: Id) -> Bool {
  if not before.reached.has(id) and before.puzzle.legwork_of(id) is not none {
    begins_spell(before, after, id)
  } else {
    after.spells == before.spells
  }
}

// Unticking an insight ends the spell that its tick began, and no other.
pub spec fn follows_untick(before: Attempt, after: Attempt, id: Id) -> Bool {
  if before.spells.any(it => it.to is none and it.insight == id) {
    ends_spell(before, after)
  } else {
    after.spells == before.spells
  }
}

// Ticking an insight again keeps its first time.
pub fn Attempt.tick(edit self, id: Id) {
  claim @reached.get(id) == ((old @reached).get(id) else @elapsed)
  claim changes_one_tick(old self, self, id) and follows_tick(old self, self, id)
  claim keeps_request_if_it_can(old self, self)

  if not @reached.has(id) {
    @reached[id] = @elapsed
    if @puzzle.legwork_of(id) is not none { @begin_legwork(insight: id) }
  }

  @drop_lapsed_request()
}

// Hints that were given stay given, since the team has heard them.
pub fn Attempt.untick(edit self, id: Id) {
  claim not @reached.has(id)
  claim changes_one_tick(old self, self, id) and follows_untick(old self, self, id)
  claim keeps_request_if_it_can(old self, self)

  @reached.retain((other, _) => other != id)
  if @open_spell()?.insight == id { @end_legwork() }
  @drop_lapsed_request()
}

// Any spell and any request have ended, and nothing else has changed.
pub spec fn is_wrapped_up(before: Attempt, after: Attempt) -> Bool {
  ends_spell(before, after)
    and identical(after, Attempt { ..before, spells: after.spells, request: none })
}

pub fn Attempt.wrap_up(edit self) {
  claim is_wrapped_up(old self, self)

  @end_legwork()
  @request = none
}

pub fn Attempt.set_solved(edit self, is_solved: Bool) {
  if is_solved { @wrap_up() }
  @is_solved = is_solved
}

pub fn Attempt.open_spell(self) -> Spell? {
  claim (result is not none) == is_in_legwork(self)

  latest = try @spells.last()
  if latest.to is none { latest } else { none }
}

pub spec fn is_in_legwork(attempt: Attempt) -> Bool { attempt.spells.any(it => it.to is none) }

// A spell begins now, unless one is open or the puzzle is solved.
pub spec fn begins_spell(before: Attempt, after: Attempt, insight: Id?) -> Bool {
  if before.is_solved or is_in_legwork(before) {
    after.spells == before.spells
  } else {
    after.spells == before.spells + [Spell { from: before.elapsed, insight }]
  }
}

// Any spell that was open ends now, and the others stay as they were.
pub spec fn ends_spell(before: Attempt, after: Attempt) -> Bool {
  after.spells.size == before.spells.size and every i, spell in before.spells {
    after.spells[i] == Spell { ..spell, to: spell.to else before.elapsed }
  }
}

pub fn Attempt.begin_legwork(edit self, insight: Id? = none) {
  claim begins_spell(old self, self, insight)

  if not @is_solved and @open_spell() is none { @spells.push(Spell { from: @elapsed, insight }) }
}

pub fn Attempt.end_legwork(edit self) {
  claim ends_spell(old self, self)

  if @open_spell() is not none { @spells[@spells.size - 1].to = @elapsed }
}

// It's none for a spell that the moderator began.
pub fn Attempt.legwork_in(self, spell: Spell) -> Legwork? { @puzzle.legwork_of(try spell.insight) }

// When the open spell has lasted as long as it was expected to.
pub fn Attempt.reminder_due(self) -> Seconds? {
  spell = try @open_spell()
  spell.from + (@legwork_in(spell)?.minutes else usual_legwork) * minute
}

pub fn Attempt.needs_reminder(self) -> Bool {
  claim result == @spells.any(it => {
    it.to is none and @elapsed - it.from >= 60 * (@legwork_in(it)?.minutes else 10)
  })

  @reminder_due() is some(due) and due <= @elapsed
}

// The spells that a report tells of.
pub fn Attempt.lasting_spells(self) -> List<Spell> {
  @spells.filter(it => it.length_at(@elapsed) > 0)
}

// The time between these two that counts toward a wait, which is all but the legwork.
pub spec fn time_waited(attempt: Attempt, from: Int, to: Int) -> Int {
  reading_at(attempt.spells, to) - reading_at(attempt.spells, from)
}

pub fn Attempt.waited(self, from: Seconds, to: Seconds) -> Seconds {
  claim result == time_waited(self, from, to)

  wait_clock(@spells, to) - wait_clock(@spells, from)
}

// When a wait of this length is over. It's none if an open spell is holding it up.
pub fn Attempt.wait_ends(self, from: Seconds, length: Seconds) -> Seconds? {
  claim every time: Seconds {
    (result is some(end) and end <= time) == (time_waited(self, from, time) >= length)
  }

  claim is_in_legwork(self) or result is not none

  time_of(@spells, wait_clock(@spells, from) + length)
}

pub fn Attempt.add_note(edit self, text: Str) { @notes.push(Note { at: @elapsed, text }) }

pub fn Attempt.hints_given(self, id: Id) -> Size { @given.count(it => it.insight == id) }

// The time at which the wait for this insight's next hint began.
fn Attempt.waiting_since(self, insight: Insight) -> Seconds? {
  claim (result is none) == (within_reach_since(insight, @reached) is none)
  claim if result is some(from) and within_reach_since(insight, @reached) is some(since) {
    from >= since
      and @given.all(it => it.insight != insight.id or from >= it.at)
      and (from == since or @given.any(it => it.insight == insight.id and from == it.at))
  }

  var latest = try within_reach_since(insight, @reached)
  for hint in @given {
    if hint.insight == insight.id { latest = max(latest, hint.at) }
  }

  latest
}

// A tick can be moved back as far as its insight's last hint or last prerequisite. Any further
// would turn a helped insight into an unaided one, or invent a skip.
spec fn can_move_back(attempt: Attempt, insight: Insight, from: Int, to: Int) -> Bool {
  to >= 0
    and not attempt.given.any(it => it.insight == insight.id and to < it.at <= from)
    and not insight.needs.any(need => attempt.reached.get(need) is some(at) and to < at <= from)
}

pub fn Attempt.room_to_backdate(self, insight: Insight) -> Seconds {
  claim result >= 0
  claim if @reached.get(insight.id) is some(at) {
    (result == 0 or can_move_back(self, insight, at, at - result))
      and not can_move_back(self, insight, at, at - result - 1)
  } else {
    result == 0
  }

  at = @reached.get(insight.id) else return 0
  var limits = insight.needs.filter_map(need => @reached.get(need))
  limits.append(@given.filter(it => it.insight == insight.id).map(it => it.at))
  max(at - (limits.filter(limit => 0 <= limit <= at).max() else 0), 0)
}

// The tick goes back by 30 seconds, or by as much of that as it can.
pub spec fn is_backdated(before: Attempt, after: Attempt, id: Id) -> Bool {
  if before.reached.get(id) is some(from)
      and before.puzzle.insights.first_where(it => it.id == id) is some(insight) {
    changes_one_tick(before, after, id)
      and after.spells == before.spells
      and after.request == before.request
      and after.reached.get(id) is some(to)
      and from - 30 <= to <= from
      and (to == from or can_move_back(before, insight, from, to))
      and (to == from - 30 or not can_move_back(before, insight, from, to - 1))
  } else {
    identical(after, before)
  }
}

pub fn Attempt.backdate(edit self, id: Id) {
  claim is_backdated(old self, self, id)

  // The report never gains a skip, for this insight or for any other.
  claim every insight in @puzzle.insights {
    every need in insight.needs {
      if came_in_order(old @reached, need, insight.id) { came_in_order(@reached, need, insight.id) }
    }
  }

  // Nor does it show a hint for an insight that the team already had.
  claim every hint in @given {
    if (old @reached).get(hint.insight) is some(from) and hint.at <= from {
      @reached.get(hint.insight) is some(to) and hint.at <= to
    }
  }

  insight = @puzzle.insights.first_where(it => it.id == id) else return
  at = @reached.get(id) else return
  @reached[id] = at - min(backdate_step, @room_to_backdate(insight))
}

// The latest spell's start can be moved back as far as a hint, a hold or the spell before it.
spec fn can_start_at(attempt: Attempt, from: Int, to: Int) -> Bool {
  to >= 0
    and not attempt.given.any(it => to < it.at <= from)
    and not attempt.holds.any(start => to < start <= from)
    and every i in 0..attempt.spells.size - 1 { attempt.spells[i].to is some(end) and end <= to }
}

pub fn Attempt.room_to_backdate_spell(self, edge: Edge) -> Seconds {
  claim if @spells.last() is some(spell) {
    match edge {
      :start => result >= 0
        and can_start_at(self, spell.from, spell.from - result)
        and not can_start_at(self, spell.from, spell.from - result - 1)
      :end => result == spell.latest() - spell.from
    }
  } else {
    result == 0
  }

  spell = @spells.last() else return 0
  if edge == :end { return spell.latest() - spell.from }
  var limits = @given.map(it => it.at) + @holds
  if @spells.size > 1 { limits.push(@spells[@spells.size - 2].latest()) }
  spell.from - (limits.filter(limit => 0 <= limit <= spell.from).max() else 0)
}

// That edge of the latest spell goes back by 30 seconds, or by as much of that as it can.
pub spec fn is_spell_backdated(before: Attempt, after: Attempt, edge: Edge) -> Bool {
  after.spells.size == before.spells.size and every i, was in before.spells {
    now = after.spells[i]
    if i < before.spells.size - 1 {
      now == was
    } else if edge == :start {
      now == Spell { ..was, from: now.from }
        and was.from - 30 <= now.from <= was.from
        and can_start_at(before, was.from, now.from)
        and (now.from == was.from - 30 or not can_start_at(before, was.from, now.from - 1))
    } else if was.to is some(end) {
      now == Spell { ..was, to: now.to } and now.to is some(to) and to == max(end - 30, was.from)
    } else {
      now == was
    }
  }
}

pub fn Attempt.backdate_spell(edit self, edge: Edge) {
  claim is_spell_backdated(old self, self, edge) and changes_only_spells(old self, self)

  step = min(backdate_step, @room_to_backdate_spell(edge))
  if step == 0 { return }
  edit spell = @spells[@spells.size - 1]
  match edge {
    :start => spell.from -= step
    :end => spell.to = spell.latest() - step
  }
}

// Winding the clock back to this time would pass its start, or a tick, a hint, a hold, a note,
// or either end of a spell.
spec fn is_too_far_back(attempt: Attempt, time: Int) -> Bool {
  time < 0
    or attempt.reached.any((_, at) => time < at)
    or attempt.given.any(it => time < it.at)
    or attempt.holds.any(start => time < start)
    or attempt.notes.any(it => time < it.at)
    or attempt.spells.any(it => time < it.from or (it.to is some(end) and time < end))
}

// The clock goes back by all of those minutes, or by as much of them as it can.
pub spec fn is_wound_back(before: Attempt, after: Attempt, minutes: Int) -> Bool {
  wanted = before.elapsed - minutes * 60
  changes_only_clock(before, after)
    and wanted <= after.elapsed <= before.elapsed
    and (after.elapsed == before.elapsed or not is_too_far_back(before, after.elapsed))
    and (after.elapsed == wanted or is_too_far_back(before, after.elapsed - 1))
}

// The time since anything was recorded.
pub fn Attempt.room_to_wind_back(self) -> Seconds {
  claim 0 <= result <= @elapsed
  claim every _, at in @reached { at <= @elapsed - result }
  claim every hint in @given { hint.at <= @elapsed - result }
  claim result == 0 or not is_too_far_back(self, @elapsed - result)
  claim is_too_far_back(self, @elapsed - result - 1)

  var latest = 0
  for _, at in @reached { latest = max(latest, at) }
  for hint in @given { latest = max(latest, hint.at) }
  for start in @holds { latest = max(latest, start) }
  for note in @notes {
    invariant @holds.all(start => start <= latest)

    latest = max(latest, note.at)
  }

  max(@elapsed - max(latest, @spells.last()?.latest() else 0), 0)
}

// Takes off time in which the clock was left running while the team was away.
pub fn Attempt.wind_back(edit self, minutes: Minutes) {
  claim is_wound_back(old self, self, minutes)

  @elapsed -= min(minutes * minute, @room_to_wind_back())
}

// What the wait clock reads at the end of the latest breather or hold.
fn Attempt.quiet_until(self) -> Seconds {
  claim every hint in @given { result >= reading_at(@spells, hint.at) + breather }
  claim every start in @holds { result >= reading_at(@spells, start) + hold_length }
  claim result == 0
    or @given.any(it => result == reading_at(@spells, it.at) + breather)
    or @holds.any(start => result == reading_at(@spells, start) + hold_length)

  var until = 0
  for hint in @given { until = max(until, wait_clock(@spells, hint.at) + breather) }
  for start in @holds { until = max(until, wait_clock(@spells, start) + hold_length) }
  until
}

fn Attempt.countdown_for(self, insight: Insight) -> Countdown? {
  claim if result is some(next) { is_patient(self, next) }
  claim if result is some(next) {
    next.insight == insight and next.step == @given.count(it => it.insight == insight.id)
  }

  claim every time: Seconds {
    has_waited(self, insight, time) == (result is some(next) and next.due <= time)
  }

  proof never_runs_back(@spells)
  step = @hints_given(insight.id)
  hint = try insight.hints.get(step)
  from = try @waiting_since(insight)
  Countdown { insight, step, from, due: try @wait_ends(from, hint.wait * minute) }
}

// The brief's rule: the team lacks the insight, and has all that it builds on.
spec fn is_fitting(attempt: Attempt, insight: Insight) -> Bool {
  not attempt.reached.has(insight.id) and insight.needs.all(need => attempt.reached.has(need))
}

// The author's whole wait comes after each prerequisite, and after each earlier hint.
spec fn is_patient(attempt: Attempt, next: Countdown) -> Bool {
  next.insight.hints.get(next.step) is some(hint)
    and time_waited(attempt, 0, next.due) >= hint.wait * 60
    and next.insight.needs.all(need => {
      attempt.reached.get(need) is some(at) and time_waited(attempt, at, next.due) >= hint.wait * 60
    })
    and attempt.given.all(
      it => it.insight != next.insight.id or time_waited(attempt, it.at, next.due) >= hint.wait * 60
    )
}

// The insight has a hint left, and the author's wait for it is over by this time.
spec fn has_waited(attempt: Attempt, insight: Insight, time: Int) -> Bool {
  insight.hints.get(attempt.given.count(it => it.insight == insight.id)) is some(hint)
    and time_waited(attempt, 0, time) >= hint.wait * 60
    and insight.needs.all(
      need => attempt.reached.get(need) is some(at)
        and time_waited(attempt, at, time) >= hint.wait * 60
    )
    and attempt.given.all(
      it => it.insight != insight.id or time_waited(attempt, it.at, time) >= hint.wait * 60
    )
}

// The team still has some of its minute after a hint, or of its two after "They're close".
spec fn is_left_to_think(attempt: Attempt, time: Int) -> Bool {
  attempt.given.any(it => time_waited(attempt, it.at, time) < 60)
    or attempt.holds.any(start => time_waited(attempt, start, time) < 120)
}

// The hint whose wait ends first. In a tie, it's the one that the author listed first. A request
// doesn't change this, but takes its place in `offer`.
pub fn Attempt.next_hint(self) -> Countdown? {
  claim if result is some(next) {
    not @is_solved and is_fitting(self, next.insight) and @puzzle.insights.has(next.insight)
  }

  claim if result is some(next) {
    next.step == @given.count(it => it.insight == next.insight.id) and is_patient(self, next)
  }

  claim if is_in_legwork(self) { result is none }

  // Hints never come in a heap.
  claim if result is some(next) { @given.all(it => next.due >= it.at + 60) }

  // A team that's close isn't interrupted, and one that has skipped ahead isn't sent backward.
  spec needed = still_needed(@puzzle, @reached)
  claim if result is some(next) { not is_left_to_think(self, next.due) }
  claim if result is some(next) { needed.has(next.insight.id) }

  // The hint couldn't have come a second sooner, and no other's wait ends before its own.
  claim if result is some(next) {
    is_left_to_think(self, next.due - 1) or not has_waited(self, next.insight, next.due - 1)
  }

  claim if result is some(next) {
    every other in @puzzle.insights {
      every time: Seconds {
        if needed.has(other.id) and has_waited(self, other, time) {
          has_waited(self, next.insight, time)
        }
      }
    }
  }

  // And the team is never left without a countdown while there's a hint that it could use.
  claim if result is none and not @is_solved and not is_in_legwork(self) {
    every insight in @puzzle.insights {
      if is_fitting(self, insight) and needed.has(insight.id) {
        @given.count(it => it.insight == insight.id) >= insight.hints.size
      }
    }
  }

  proof never_runs_back(@spells)
  first = try @countdowns().min_by(it => it.due)
  Countdown { ..first, due: max(first.due, try time_of(@spells, @quiet_until())) }
}

// Each insight's own countdown, before any breather or hold.
fn Attempt.countdowns(self) -> List<Countdown> {
  if @is_solved or @open_spell() is not none { return [] }
  needed = still_needed(@puzzle, @reached)
  @puzzle.insights.filter(it => needed.has(it.id)).filter_map(it => @countdown_for(it))
}

// Asking sets aside the waits, and no other rule about who gets a hint.
pub spec fn can_ask_about(attempt: Attempt, id: Id) -> Bool {
  not attempt.is_solved
    and still_needed(attempt.puzzle, attempt.reached).has(id)
    and attempt.puzzle.insights.any(insight => {
      insight.id == id
        and is_fitting(attempt, insight)
        and attempt.given.count(it => it.insight == id) < insight.hints.size
    })
}

pub spec fn has_request(attempt: Attempt) -> Bool {
  attempt.request is some(id) and can_ask_about(attempt, id)
}

pub spec fn keeps_request_if_it_can(before: Attempt, after: Attempt) -> Bool {
  after.request
    == if before.request is some(id) and can_ask_about(after, id) { some(id) } else { none }
}

// The insights that the team can ask about.
pub fn Attempt.askable(self) -> List<Insight> {
  claim every id: Id { result.any(it => it.id == id) == can_ask_about(self, id) }

  if @is_solved { return [] }
  needed = still_needed(@puzzle, @reached)
  @puzzle.insights.filter(insight => {
    needed.has(insight.id)
      and insight.needs.all(need => @reached.has(need))
      and @hints_given(insight.id) < insight.hints.size
  })
}

pub fn Attempt.asked_about(self) -> Insight? {
  claim (result is not none) == has_request(self)
  claim if result is some(insight) { @request == insight.id and @puzzle.insights.has(insight) }

  id = try @request
  @askable().first_where(it => it.id == id)
}

// Otherwise a later tick or untick could unseal a hint that the team no longer wants.
fn Attempt.drop_lapsed_request(edit self) {
  claim keeps_request_if_it_can(old self, self) and changes_only_request(old self, self)

  if @asked_about() is none { @request = none }
}

pub fn Attempt.ask(edit self, id: Id) {
  claim @request == if can_ask_about(old self, id) { some(id) } else { old @request }
  claim changes_only_request(old self, self)

  if @askable().any(it => it.id == id) { @request = id }
}

// The caller names the request that was on the screen, since another tab may have replaced it.
pub fn Attempt.never_mind(edit self, id: Id) {
  claim @request == if old @request == id { none } else { old @request }
  claim changes_only_request(old self, self)

  if @request == id { @request = none }
}

pub fn Attempt.offer(self) -> Offer? {
  claim if has_request(self) {
    result?.insight.id == if is_in_legwork(self) { none } else { @request }
  } else if @next_hint() is some(next) and next.due <= @elapsed {
    result is some(offer) and offer.insight == next.insight and offer.step == next.step
  } else {
    result is none
  }

  claim if result is some(offer) { offer.is_asked_for == has_request(self) }

  // Asked for or not, a hint is its insight's next, and is one that the team can use now.
  claim if result is some(offer) {
    not @is_solved
      and not is_in_legwork(self)
      and @puzzle.insights.has(offer.insight)
      and is_fitting(self, offer.insight)
      and still_needed(@puzzle, @reached).has(offer.insight.id)
      and offer.step == @given.count(it => it.insight == offer.insight.id)
      and offer.step < offer.insight.hints.size
  }

  // A hint that they didn't ask for never comes early.
  claim if result is some(offer) and @request != offer.insight.id {
    has_waited(self, offer.insight, @elapsed) and not is_left_to_think(self, @elapsed)
  }

  proof never_runs_back(@spells)
  if @asked_about() is some(insight) {
    if @open_spell() is not none { return none }
    return Offer { insight, step: @hints_given(insight.id), is_asked_for: true }
  }

  next = try @next_hint()
  if next.due > @elapsed { return none }
  Offer { insight: next.insight, step: next.step, is_asked_for: false }
}

// The caller names the hint that was read out, and nothing happens unless that one is on offer.
pub fn Attempt.give(edit self, insight: Id, step: Size) {
  claim if (old self).offer() is some(it) and it.insight.id == insight and it.step == step {
    @given
        == old @given
          + [GivenHint { insight, step, at: @elapsed, was_asked_for: has_request(old self) }]
      and @request is none
  } else {
    identical(self, old self)
  }

  offered = @offer() else return
  if offered.insight.id != insight or offered.step != step { return }
  @add_hint(GivenHint { insight, step, at: @elapsed, was_asked_for: offered.is_asked_for })
}

// This is apart from `give` so that the prover needs only these facts about the offer.
fn Attempt.add_hint(edit self, hint: GivenHint) {
  proved require hint.step == @hints_given(hint.insight)
  proved require hint.at == @elapsed and not is_in_legwork(self)

  @given.push(hint)
  @request = none
}

// Puts off the hint that's on offer, and any other. One that was asked for can't be put off, since
// a hold counts as working time.
pub fn Attempt.hold(edit self) {
  if @offer() is some(offered) and not offered.is_asked_for { @holds.push(@elapsed) }
}
