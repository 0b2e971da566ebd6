// One team's test of a hunt. This is the only place where time on the wall becomes time on a
// puzzle's clock.
import json { Json }
import ./attempt {
  Attempt, GivenHint, Note, begins_spell, can_ask_about, changes_one_tick, changes_only_clock,
  differs_only_in_help, ends_spell, follows_tick, follows_untick, has_request, is_backdated,
  is_spell_backdated, is_wound_back, is_wrapped_up, keeps_request_if_it_can, remembers,
}
import ./puzzle { Id, Minutes, Puzzle }
import ./spells { Edge }

// Whole seconds since 1970.
pub type WallTime = Int where 0 <= it <= 100_000_000_000

// What the moderator can record about the puzzle that the team is on.
pub type Act =
  | tick(Id)
  | untick(Id)
  | backdate(Id)
  | give(insight: Id, step: Size)
  | hold
  | ask(Id)
  | never_mind(Id)
  | note(Text)
  | begin_legwork
  | end_legwork
  | backdate_spell(Edge)
  | solve
  | unsolve

pub data Booking { id: Id, team: Text, hunt: Text, is_rehearsal: Bool = false }

// Each attempt has its own copy of its puzzle, so editing the hunt never changes a report.
pub type Playtest {
  pub readonly booking: Booking,
  pub readonly started: WallTime,
  pub readonly attempts: List<Attempt>,
  pub readonly current: Size = 0,
  pub readonly is_running: Bool = false,
  // The clock would be running, but the team is on a solved puzzle.
  pub readonly is_suspended: Bool = false,
  // This stays last, since `playtests.salvage` finds the end of a test's text by it.
  pub readonly counted_to: WallTime,
}
  claim @current < @attempts.size
  claim not (@is_running and @attempts[@current].is_solved)
  claim not @is_suspended or @attempts[@current].is_solved
  claim every method { remembers_all(old self, self) }

pub Playtest is Json

// It's the same test of the same puzzles, and none of them has forgotten a hint.
spec fn remembers_all(before: Playtest, after: Playtest) -> Bool {
  after.booking == before.booking
    and after.started == before.started
    and after.attempts.size == before.attempts.size
    and every i in 0..before.attempts.size { remembers(before.attempts[i], after.attempts[i]) }
}

pub fn Playtest.begin(booking: Booking, puzzles: [Puzzle], now: WallTime) -> Playtest? {
  claim (result is none) == puzzles.is_empty()
  claim if result is some(it) {
    it.booking == booking and is_stopped(it) and it.attempts.size == puzzles.size
  }

  // Each puzzle starts with a clean sheet.
  claim if result is some(it) {
    every i, attempt in it.attempts {
      attempt.puzzle == puzzles[i]
        and attempt.elapsed == 0
        and attempt.reached.size == 0
        and attempt.given.is_empty()
        and attempt.holds.is_empty()
        and attempt.spells.is_empty()
        and attempt.request is none
        and not attempt.is_solved
    }
  }

  if puzzles.is_empty() { return none }
  Playtest { booking, started: now, attempts: puzzles.map(it => Attempt(it)), counted_to: now }
}

pub fn renumbered(take playtest: Playtest, id: Id) -> Playtest {
  Playtest { ..playtest, booking: Booking { ..playtest.booking, id } }
}

pub fn Playtest.attempt(self) -> read Attempt {
  claim identical(result, @attempts[@current])

  @attempts[@current]
}

// The time that the team has worked on this puzzle since it was last counted. A device's clock that
// has been set back adds nothing.
spec fn uncounted(playtest: Playtest, puzzle: Int, now: Int) -> Int {
  if playtest.is_running and playtest.current == puzzle and now > playtest.counted_to {
    now - playtest.counted_to
  } else {
    0
  }
}

// The brief's rule: a puzzle's clock runs while the team is working on it, and at no other time.
spec fn counts_only_work(before: Playtest, after: Playtest, now: Int) -> Bool {
  after.counted_to == now
    and after.attempts.size == before.attempts.size
    and every i in 0..before.attempts.size {
      after.attempts[i].elapsed == before.attempts[i].elapsed + uncounted(before, i, now)
    }
}

spec fn changes_only_clocks(before: Playtest, after: Playtest) -> Bool {
  after.attempts.size == before.attempts.size and every i in 0..before.attempts.size {
    changes_only_clock(before.attempts[i], after.attempts[i])
  }
}

spec fn leaves_other_puzzles(before: Playtest, after: Playtest) -> Bool {
  after.attempts.size == before.attempts.size and every i in 0..before.attempts.size {
    i == before.current or identical(after.attempts[i], before.attempts[i])
  }
}

// The team is on the same puzzle, and hasn't started or stopped.
spec fn stays_put(before: Playtest, after: Playtest) -> Bool {
  after.current == before.current
    and after.is_running == before.is_running
    and after.is_suspended == before.is_suspended
}

// The moderator has stopped the clock, or hasn't yet started it.
spec fn is_stopped(playtest: Playtest) -> Bool {
  not playtest.is_running and not playtest.is_suspended
}

// A break goes on, and otherwise the clock runs on any puzzle that's unsolved.
spec fn obeys_moderator(before: Playtest, after: Playtest) -> Bool {
  is_stopped(after) == is_stopped(before)
    and after.is_running == not (is_stopped(before) or after.attempt().is_solved)
}

pub fn Playtest.catch_up(edit self, now: WallTime) {
  claim counts_only_work(old self, self, now)
  claim changes_only_clocks(old self, self) and stays_put(old self, self)

  if @is_running { @attempts[@current].work_for(max(now - @counted_to, 0)) }
  @counted_to = now
}

// The team turns to a puzzle, or with `is_working` false, stops.
pub fn Playtest.turn_to(edit self, puzzle: Size, is_working: Bool, now: WallTime) {
  claim counts_only_work(old self, self, now)
  claim changes_only_clocks(old self, self)
  claim if puzzle < @attempts.size {
    @current == puzzle
      and @is_running == (is_working and not @attempts[puzzle].is_solved)
      and is_stopped(self) == not is_working
  } else {
    stays_put(old self, self)
  }

  @catch_up(now)
  if puzzle >= @attempts.size { return }
  @current = puzzle
  is_solved = @attempts[puzzle].is_solved
  (@is_running, @is_suspended) = (is_working and not is_solved, is_working and is_solved)
}

// The team turns to a puzzle, and the moderator neither starts nor stops the clock.
pub fn Playtest.pick(edit self, puzzle: Size, now: WallTime) {
  claim counts_only_work(old self, self, now)
  claim changes_only_clocks(old self, self) and obeys_moderator(old self, self)
  claim @current == if puzzle < @attempts.size { puzzle } else { old @current }

  @turn_to(puzzle, @is_running or @is_suspended, now)
}

pub fn Playtest.record(edit self, act: Act, now: WallTime) {
  claim counts_only_work(old self, self, now)
  claim @current == old @current and obeys_moderator(old self, self)
  claim leaves_other_puzzles(old self, self)

  // Each act changes its own part of the attempt that's on the screen, and no other part.
  spec shown = (old self).as_of(now).attempt()
  claim match act {
    :tick(id) => changes_one_tick(shown, @attempt(), id)
      and @attempt().reached.get(id) == (shown.reached.get(id) else shown.elapsed)
    :untick(id) => changes_one_tick(shown, @attempt(), id) and not @attempt().reached.has(id)
    :backdate(id) => is_backdated(shown, @attempt(), id)
    else => identical(@attempt().reached, shown.reached)
  }

  // No correction makes the page forget a hint that the team has heard.
  claim if act is :give(insight, step)
      and shown.offer() is some(it)
      and it.insight.id == insight
      and it.step == step {
    @attempt().given
      == shown.given
        + [GivenHint { insight, step, at: shown.elapsed, was_asked_for: has_request(shown) }]
  } else {
    @attempt().given == shown.given
  }

  claim if act is :hold and shown.offer() is not none and not has_request(shown) {
    @attempt().holds == shown.holds + [shown.elapsed]
  } else {
    @attempt().holds == shown.holds
  }

  claim if act is :note(text) {
    @attempt().notes == shown.notes + [Note { at: shown.elapsed, text }]
  } else {
    @attempt().notes == shown.notes
  }

  claim match act {
    :tick(id) => follows_tick(shown, @attempt(), id)
    :untick(id) => follows_untick(shown, @attempt(), id)
    :begin_legwork => begins_spell(shown, @attempt(), none)
    :end_legwork | :solve => ends_spell(shown, @attempt())
    :backdate_spell(edge) => is_spell_backdated(shown, @attempt(), edge)
    else => @attempt().spells == shown.spells
  }

  claim match act {
    :ask(id) if can_ask_about(shown, id) => @attempt().request == id
    :never_mind(id) if shown.request == id => @attempt().request is none
    :give(_, _) if @attempt().given != shown.given => @attempt().request is none
    :tick(_) | :untick(_) => keeps_request_if_it_can(shown, @attempt())
    :solve => @attempt().request is none
    else => @attempt().request == shown.request
  }

  // `stuck.ignores_help` goes on to show that these change no second from working to stuck, or
  // back.
  claim if act is :ask(_) | :never_mind(_) | :give(_, _) { differs_only_in_help(shown, @attempt()) }

  claim @attempt().is_solved == (act is :solve or (shown.is_solved and act is not :unsolve))

  @catch_up(now)
  if act is :solve and @is_running { (@is_running, @is_suspended) = (false, true) }
  if act is :unsolve and @is_suspended { (@is_running, @is_suspended) = (true, false) }
  edit attempt = @attempts[@current]
  match act {
    :tick(id) => attempt.tick(id)
    :untick(id) => attempt.untick(id)
    :backdate(id) => attempt.backdate(id)
    :give(insight, step) => attempt.give(insight, step)
    :hold => attempt.hold()
    :ask(id) => attempt.ask(id)
    :never_mind(id) => attempt.never_mind(id)
    :note(text) => attempt.add_note(text)
    :begin_legwork => attempt.begin_legwork()
    :end_legwork => attempt.end_legwork()
    :backdate_spell(edge) => attempt.backdate_spell(edge)
    :solve => attempt.set_solved(true)
    :unsolve => attempt.set_solved(false)
  }
}

// Stops the clock, and ends each puzzle's legwork and request, so that carrying on brings neither
// back.
pub fn Playtest.finish(edit self, now: WallTime) {
  claim counts_only_work(old self, self, now)
  claim is_stopped(self) and @current == old @current
  claim every i, shown in (old self).as_of(now).attempts { is_wrapped_up(shown, @attempts[i]) }

  @turn_to(@current, false, now)
  for edit attempt in @attempts { attempt.wrap_up() }
}

pub fn Playtest.wind_back(edit self, minutes: Minutes, now: WallTime) {
  // The break comes off the puzzle that's on the screen, and no other loses any work.
  claim is_wound_back((old self).as_of(now).attempt(), @attempt(), minutes)
  claim leaves_other_puzzles(old self, self)
  claim stays_put(old self, self) and @counted_to == now

  @catch_up(now)
  @attempts[@current].wind_back(minutes)
}

// In a rehearsal there's no team to wait for, so the clock can jump to the next hint.
pub fn Playtest.fast_forward(edit self, now: WallTime) {
  claim old @booking.is_rehearsal or counts_only_work(old self, self, now)
  claim changes_only_clocks(old self, self) and stays_put(old self, self)
  claim leaves_other_puzzles(old self, self) and @counted_to == now

  spec shown = (old self).as_of(now).attempt()
  claim if @booking.is_rehearsal and not has_request(shown) and shown.next_hint() is some(next) {
    @attempt().elapsed == max(next.due, shown.elapsed)
  } else {
    @attempt().elapsed == shown.elapsed
  }

  @catch_up(now)
  if not @booking.is_rehearsal or @attempt().asked_about() is not none { return }
  edit attempt = @attempts[@current]
  due = attempt.next_hint()?.due else return
  attempt.work_for(max(due - attempt.elapsed, 0))
}

// The first unsolved puzzle after this one, going round to the start.
pub fn Playtest.next_unsolved(self) -> Size? {
  for offset in 1..@attempts.size {
    position = (@current + offset) % @attempts.size
    if not @attempts[position].is_solved { return position }
  }

  none
}

pub fn Playtest.as_of(self, now: WallTime) -> Playtest {
  claim counts_only_work(self, result, now)
  claim changes_only_clocks(self, result)
    and stays_put(self, result)
    and remembers_all(self, result)

  var later = self
  later.catch_up(now)
  later
}

// When the next hint is due by the wall clock, if the team keeps working. None falls due while a
// request has its place.
pub fn Playtest.next_hint_falls_due(self) -> Int? {
  if not @is_running or @attempt().asked_about() is not none { return none }
  next = try @attempt().next_hint()
  @counted_to + next.due - @attempt().elapsed
}

// When the reminder about legwork is due by the wall clock, if the team keeps working.
pub fn Playtest.reminder_falls_due(self) -> Int? {
  if not @is_running { return none }
  due = try @attempt().reminder_due()
  @counted_to + due - @attempt().elapsed
}
