// One team's test of a hunt. This is the only place where time on the wall becomes time on a
// puzzle's clock.
import json { Json }
import ./attempt { Attempt }
import ./puzzle { Id, Minutes, Puzzle }

// Whole seconds since 1970.
pub type WallTime = Int where 0 <= it <= 100_000_000_000

// What the moderator can record about the puzzle that the team is on.
pub type Act =
  | tick(Id)
  | untick(Id)
  | backdate(Id)
  | give(insight: Id, step: Size)
  | hold
  | note(Text)
  | solve
  | unsolve

pub data Booking { id: Id, team: Text, hunt: Text, is_rehearsal: Bool = false }

// Each attempt has its own copy of its puzzle, so editing the hunt never changes a report.
pub type Playtest {
  pub readonly booking: Booking,
  pub readonly started: WallTime,
  pub readonly attempts: List<Attempt>,
  pub readonly current: Size = 0,
  pub readonly is_running: Bool = false,
  pub readonly counted_to: WallTime,
}
  claim @current < @attempts.size
  claim not (@is_running and @attempts[@current].is_solved)

pub Playtest is Json

pub fn Playtest.begin(booking: Booking, puzzles: [Puzzle], now: WallTime) -> Playtest? {
  if puzzles.is_empty() { return none }
  Playtest { booking, started: now, attempts: puzzles.map(it => Attempt(it)), counted_to: now }
}

pub fn Playtest.attempt(self) -> read Attempt { @attempts[@current] }

// The time that the team has worked on this puzzle since it was last counted. A device's clock that
// has been set back adds nothing.
spec fn uncounted(playtest: Playtest, puzzle: Int, now: Int) -> Int {
  if playtest.is_running and playtest.current == puzzle and now > playtest.counted_to {
    now - playtest.counted_to
  } else {
    0
  }
}

// The brief's rule: a puzzle's clock runs while the team is working on it, and at no other time.
spec fn counts_only_work(before: Playtest, after: Playtest, now: Int) -> Bool {
  after.counted_to == now
    and after.attempts.size == before.attempts.size
    and every i in 0..before.attempts.size {
      after.attempts[i].elapsed == before.attempts[i].elapsed + uncounted(before, i, now)
    }
}

pub fn Playtest.catch_up(edit self, now: WallTime) {
  claim counts_only_work(old self, self, now)

  if @is_running { @attempts[@current].work_for(max(now - @counted_to, 0)) }
  @counted_to = now
}

// The team turns to a puzzle, or with `is_working` false, stops.
pub fn Playtest.turn_to(edit self, puzzle: Size, is_working: Bool, now: WallTime) {
  claim counts_only_work(old self, self, now)
  claim if puzzle < @attempts.size {
    @current == puzzle and @is_running == (is_working and not @attempts[puzzle].is_solved)
  }

  @catch_up(now)
  if puzzle >= @attempts.size { return }
  @current = puzzle
  @is_running = is_working and not @attempts[puzzle].is_solved
}

pub fn Playtest.record(edit self, act: Act, now: WallTime) {
  claim counts_only_work(old self, self, now)
  claim @current == old @current and @is_running == (old @is_running and act != :solve)
  claim if act is :tick(id) { @attempts[@current].reached.has(id) }

  // No correction makes the page forget a hint that the team has heard.
  claim if act is not :give(_, _) {
    every i in 0..@attempts.size { @attempts[i].given == (old @attempts)[i].given }
  }

  @catch_up(now)
  if act is :solve { @is_running = false }
  edit attempt = @attempts[@current]
  match act {
    :tick(id) => attempt.tick(id)
    :untick(id) => attempt.untick(id)
    :backdate(id) => attempt.backdate(id)
    :give(insight, step) => attempt.give(insight, step)
    :hold => attempt.hold()
    :note(text) => attempt.add_note(text)
    :solve => attempt.set_solved(true)
    :unsolve => attempt.set_solved(false)
  }
}

pub fn Playtest.wind_back(edit self, minutes: Minutes, now: WallTime) {
  claim every i in 0..(old @attempts).size {
    @attempts[i].given == (old @attempts)[i].given
      and @attempts[i].elapsed <= (old @attempts)[i].elapsed + uncounted(old self, i, now)
  }

  @catch_up(now)
  @attempts[@current].wind_back(minutes)
}

// In a rehearsal there's no team to wait for, so the clock can jump to the next hint.
pub fn Playtest.fast_forward(edit self, now: WallTime) {
  claim old @booking.is_rehearsal or counts_only_work(old self, self, now)

  @catch_up(now)
  if not @booking.is_rehearsal { return }
  edit attempt = @attempts[@current]
  due = attempt.next_hint()?.due else return
  attempt.work_for(max(due - attempt.elapsed, 0))
}

// The first unsolved puzzle after this one, going round to the start.
pub fn Playtest.next_unsolved(self) -> Size? {
  for offset in 1..@attempts.size {
    position = (@current + offset) % @attempts.size
    if not @attempts[position].is_solved { return position }
  }

  none
}

pub fn Playtest.as_of(self, now: WallTime) -> Playtest {
  claim counts_only_work(self, result, now)

  var later = self
  later.catch_up(now)
  later
}

// When the next hint is due by the wall clock, if the team keeps working.
pub fn Playtest.next_hint_falls_due(self) -> Int? {
  if not @is_running { return none }
  next = try @attempt().next_hint()
  @counted_to + next.due - @attempt().elapsed
}
