// A model of a whole test, with several puzzles and every correction. Each puzzle has a paper tape
// with a square for each second of work. A correction rubs out a mark or tears off blank squares,
// and the stopwatches of model.tests are then run along the tape again.
import ./attempt { Attempt }
import ./model { Model, Position, Sketch, from_sketches }
import ./playtest { Booking, Playtest, WallTime }
import ./puzzle { Minutes, Puzzle }
import ./report { Totals }
import ./review { Skip, Standing }

pub type Place = Int where 0 <= it <= 2
pub type Break = Int where 1 <= it <= 4

pub type Step =
  | wait(u8)
  | tick(Position)
  | untick(Position)
  | backdate(Position)
  | give
  | hold
  | ask(Position)
  | never_mind
  | note
  | begin_legwork
  | end_legwork
  | backdate_start
  | backdate_end
  | solve
  | unsolve
  | turn_to(Place)
  | start
  | stop
  | wind_back(Break)
  | jump

pub type Mark = tick(Int) | hint(Int) | hold | note | spell_start | spell_end

// The last square is the second that's just beginning.
pub data Tape {
  at_start: Model,
  model: Model,
  squares: List<List<Mark>> = [[]],
  stuck_seconds: List<Int> = [],
  legwork_seconds: List<Int> = [],
  is_solved: Bool = false,
  // The insight whose tick began the latest spell.
  spell_for: Int? = none,
  // A request is never written on the tape.
  request: Int? = none,
  // Whether each hint that was given had been asked for.
  asked_for: List<Bool> = [],
}

pub fn Tape.elapsed(self) -> Int { @squares.size - 1 }

pub fn Tape.ticked_at(self, i: Int) -> Int? { Int(try @squares.find_where(it => it.has(:tick(i)))) }

pub fn Tape.next(self) -> (Int, Int)? {
  if @is_solved { none } else { @model.next() }
}

pub fn Tape.can_ask(self, i: Int) -> Bool {
  watch = @model.watches[i]
  not @is_solved and @model.open().has(i) and watch.given < watch.waits.size
}

// What the panel has: the insight, and the seconds until its hint.
pub fn Tape.shown(self) -> (Int, Int)? {
  i = @request else return @next()
  if @model.is_in_legwork { none } else { (i, 0) }
}

fn Tape.pass_second(edit self) {
  stuck_before = @model.stuck
  @model.pass_second()
  if @model.stuck > stuck_before { @stuck_seconds.push(@elapsed()) }
  if @model.is_in_legwork { @legwork_seconds.push(@elapsed()) }
  @squares.push([])
}

fn Tape.write(edit self, mark: Mark) {
  @squares[@elapsed()].push(mark)
  match mark {
    :tick(i) => @model.watches[i].is_reached = true
    :hint(i) => @model.give(i)
    :hold => @model.hold()
    :note => {}
    :spell_start => @model.is_in_legwork = true
    :spell_end => @model.is_in_legwork = false
  }
}

fn Tape.replay(edit self) {
  squares = replace(edit @squares, [[]])
  @model = @at_start
  @stuck_seconds.clear()
  @legwork_seconds.clear()
  for second, marks in squares {
    if second > 0 { @pass_second() }
    for mark in marks { @write(mark) }
  }
}

// Where each spell begins and ends.
pub fn Tape.spells(self) -> List<(Int, Int?)> {
  var found = List<(Int, Int?)>()
  for at, marks in @squares {
    for mark in marks {
      if mark == :spell_start { found.push((at, none)) }
      if mark == :spell_end { found[found.size - 1].1 = at }
    }
  }

  found
}

fn Tape.begin_legwork(edit self, insight: Int?) {
  if @is_solved or @model.is_in_legwork { return }
  @write(:spell_start)
  @spell_for = insight
}

fn Tape.end_legwork(edit self) {
  if @model.is_in_legwork { @write(:spell_end) }
}

// Moves the last mark of this kind back, a square at a time.
fn Tape.move_back(edit self, mark: Mark, from: Int, limit: Int, is_stop: fn(Mark) -> Bool) {
  var at = from
  for _ in 0..30 {
    if at > limit and not @squares[at].any(it => is_stop(it)) { at -= 1 }
  }

  if at == from { return }
  _ = @squares[from].remove(
    @squares[from].find_last_where(it => it == mark) else panic("it's there")
  )
  @squares[at].push(mark)
  @replay()
}

fn Tape.backdate_start(edit self) {
  var spells = @spells()
  (from, _) = spells.pop() else return
  @move_back(:spell_start, from, spells.last()?.1 else 0, it => it is :hint(_) | :hold)
}

fn Tape.backdate_end(edit self) {
  spells = @spells()
  (from, to) = spells.last() else return
  @move_back(:spell_end, to else return, from, _ => false)
}

fn Tape.tick(edit self, i: Int) {
  if @ticked_at(i) is not none { return }
  @write(:tick(i))
  if @model.watches[i].has_legwork { @begin_legwork(i) }
}

fn Tape.untick(edit self, i: Int) {
  at = @ticked_at(i) else return
  if @spell_for == i { @end_legwork() }
  @squares[at].retain(it => it != :tick(i))
  @replay()
}

fn Tape.backdate(edit self, i: Int) {
  var at = @ticked_at(i) else return
  @squares[at].retain(it => it != :tick(i))
  stops = @model.watches[i].needs.map(need => Mark.tick(need)) + [Mark.hint(i)]
  for _ in 0..30 {
    if at > 0 and not @squares[at].any(it => stops.has(it)) { at -= 1 }
  }

  @squares[at].push(:tick(i))
  @replay()
}

fn Tape.wind_back(edit self, minutes: Int) {
  for _ in 0..minutes * 60 {
    if @elapsed() > 0 and @squares[@elapsed()].is_empty() { _ = @squares.pop() }
  }

  @replay()
}

fn names(is_wanted: fn(Int) -> Bool) -> List<Text> {
  [0, 1, 2, 3, 4].filter(i => is_wanted(i)).map(i => "Insight {i}")
}

fn Tape.skips(self) -> List<Skip> {
  var found = List<Skip>(), seen = List<Mark>()
  for at, marks in @squares {
    seen.extend(marks)
    for i, watch in @model.watches {
      if not marks.has(:tick(i)) { continue }
      over = names(other => watch.needs.any(it => it == other) and not seen.has(:tick(other)))
      if not over.is_empty() { found.push(Skip { at, insight: "Insight {i}", over }) }
    }
  }

  left = names(i => @model.is_needed(i))
  if @is_solved and not left.is_empty() {
    found.push(Skip { at: @elapsed(), insight: none, over: left })
  }

  found
}

fn Tape.standing(self, i: Int, skips: [Skip]) -> Standing {
  watch = @model.watches[i]
  if skips.any(it => it.insight == "Insight {i}") { return :ahead }
  if watch.is_reached {
    return if watch.given > 0 { :hinted } else { :unaided }
  }

  if @is_solved or not @model.is_needed(i) { return :skipped }
  if @model.open().has(i) { :open } else { :locked }
}

pub data Session {
  tapes: List<Tape>,
  is_rehearsal: Bool,
  current: Int = 0,
  // Only the moderator's start and stop change this.
  is_started: Bool = false,
}

pub fn Session.is_running(self) -> Bool { @is_started and not @tapes[@current].is_solved }

pub fn begin(hunt: [List<Sketch>], is_rehearsal: Bool) -> (List<Puzzle>, Session) {
  made = List.filled_by(hunt.size, i => from_sketches(i + 1, hunt[i]))
  tapes = made.map(it => Tape { at_start: it.1, model: it.1 })
  (made.map(it => it.0), Session { tapes, is_rehearsal })
}

pub fn Session.take_step(edit self, step: Step) {
  edit tape = @tapes[@current]
  match step {
    :wait(seconds) => if @is_started and not tape.is_solved {
      for _ in 0..seconds { tape.pass_second() }
    }
    :tick(i) => tape.tick(i)
    :untick(i) => tape.untick(i)
    :backdate(i) => tape.backdate(i)
    :give => if tape.shown() is some((i, 0)) {
      tape.write(:hint(i))
      tape.asked_for.push(tape.request.take() is not none)
    }
    :hold => if tape.request is none and tape.next() is some((_, 0)) { tape.write(:hold) }
    :ask(i) => if tape.can_ask(i) { tape.request = i }
    :never_mind => tape.request = none
    :note => tape.write(:note)
    :begin_legwork => tape.begin_legwork(none)
    :end_legwork => tape.end_legwork()
    :backdate_start => tape.backdate_start()
    :backdate_end => tape.backdate_end()
    :solve => {
      tape.end_legwork()
      tape.is_solved = true
    }
    :unsolve => tape.is_solved = false
    :turn_to(place) => @current = place
    :start => @is_started = true
    :stop => @is_started = false
    :wind_back(minutes) => tape.wind_back(minutes)
    :jump => if @is_rehearsal and tape.shown() is some((_, left)) {
      for _ in 0..left { tape.pass_second() }
    }
  }

  if tape.request is some(i) and not tape.can_ask(i) { tape.request = none }
}

fn take_step(edit playtest: Playtest, edit now: WallTime, step: Step) {
  match step {
    :wait(seconds) => now += seconds
    :tick(i) => playtest.record(:tick(i + 1), now)
    :untick(i) => playtest.record(:untick(i + 1), now)
    :backdate(i) => playtest.record(:backdate(i + 1), now)
    :give => if playtest.attempt().asked_about() is some(insight) {
      playtest.record(:give(insight.id, playtest.attempt().hints_given(insight.id)), now)
    } else if playtest.attempt().next_hint() is some(next) {
      playtest.record(:give(next.insight.id, next.step), now)
    }
    :hold => playtest.record(:hold, now)
    :ask(i) => playtest.record(:ask(i + 1), now)
    :never_mind => if playtest.attempt().request is some(id) {
      playtest.record(:never_mind(id), now)
    }
    :note => playtest.record(:note("Hmm"), now)
    :begin_legwork => playtest.record(:begin_legwork, now)
    :end_legwork => playtest.record(:end_legwork, now)
    :backdate_start => playtest.record(:backdate_spell(:start), now)
    :backdate_end => playtest.record(:backdate_spell(:end), now)
    :solve => playtest.record(:solve, now)
    :unsolve => playtest.record(:unsolve, now)
    :turn_to(place) => playtest.pick(place, now)
    :start => playtest.turn_to(playtest.current, true, now)
    :stop => playtest.turn_to(playtest.current, false, now)
    :wind_back(minutes) => playtest.wind_back(Minutes(minutes), now)
    :jump => playtest.fast_forward(now)
  }
}

fn expect_same_record(attempt: Attempt, tape: Tape) {
  expect attempt.elapsed == tape.elapsed() and attempt.is_solved == tape.is_solved
  next = attempt.next_hint().map(it => (it.insight.id - 1, max(it.due - attempt.elapsed, 0)))
  expect next == tape.next()
  expect attempt.request.map(id => id - 1) == tape.request
  expect attempt.offer().map(it => it.insight.id - 1)
    == if tape.shown() is some((i, 0)) { some(i) } else { none }
  expect attempt.given.map(it => it.was_asked_for) == tape.asked_for
  expect attempt.spells.map(it => (it.from, it.to)) == tape.spells()
  for i, watch in tape.model.watches {
    expect attempt.reached.get(i + 1) == tape.ticked_at(i)
    expect attempt.hints_given(i + 1) == watch.given
  }
}

fn expect_same_review(attempt: Attempt, tape: Tape) {
  stuck = review.stretches(attempt).filter(it => it.is_stuck)
  expect stuck.flat_map(it => List.filled_by(it.to - it.from, i => it.from + i))
    == tape.stuck_seconds
  skips = tape.skips()
  expect review.skips(attempt) == skips
  for i, insight in attempt.puzzle.insights {
    expect review.standing_of(attempt, insight) == tape.standing(i, skips)
    (from, to) = review.search_for(attempt, insight) else (0, 0)
    if tape.ticked_at(i) is some(at) {
      // A search that ends in a tick runs up to it, even if the team had gone past the insight.
      since = tape.model.watches[i].needs.map(need => tape.ticked_at(need) else at).max() else 0
      expect to - from == max(at - since, 0)
      expect attempt.waited(from, to)
        == to - from - tape.legwork_seconds.count(it => since <= it < at)
    } else {
      expect attempt.waited(from, to) == tape.model.watches[i].in_reach_for
    }
  }
}

fn Session.totals(self) -> Totals {
  Totals {
    solved: @tapes.count(it => it.is_solved),
    working: @tapes.sum(it => it.elapsed() - it.model.stuck),
    legwork: @tapes.sum(it => it.legwork_seconds.size),
    stuck: @tapes.sum(it => it.model.stuck),
    hints: @tapes.sum(tape => tape.model.watches.sum(it => it.given)),
    asked_for: @tapes.sum(tape => tape.asked_for.count(it => it)),
    skips: @tapes.sum(it => it.skips().size),
  }
}

// Left to chance, the clock would mostly be stopped and few hints would be given. So a step may be
// followed by some work, or by work and a hint.
pub type Sequel = nothing | work | hint

pub fn sequel_steps(sequel: Sequel) -> List<Step> {
  match sequel {
    :nothing => []
    :work => [:start, :wait(35)]
    :hint => [:unsolve, :end_legwork, :start, :wait(35), :give, :wait(10)]
  }
}

test "a whole test agrees with paper tapes" (
  hunt: [[Sketch; 5]; 3],
  is_rehearsal: Bool,
  moves: [(Step, Sequel); 40],
) {
  set_time_limit(120s)
  (puzzles, at_start) = begin(hunt.map(it => it.list()), is_rehearsal)
  booking = Booking { id: 1, team: "Owls", hunt: "Spring Hunt", is_rehearsal }
  var session = at_start, now: WallTime = 1000
  var playtest = Playtest.begin(booking, puzzles, now) else panic("there are puzzles")
  for step in moves.flat_map(it => [it.0] + sequel_steps(it.1)) {
    session.take_step(step)
    take_step(edit playtest, edit now, step)
    shown = playtest.as_of(now)
    expect shown.current == session.current and shown.is_running == session.is_running()
    for place, tape in session.tapes { expect_same_record(shown.attempts[place], tape) }
    expect_same_review(shown.attempt(), session.tapes[session.current])
  }

  expect report.totals(playtest.as_of(now)) == session.totals()
}
