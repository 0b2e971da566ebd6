// The moderator's desk has the test that's under way. A change is saved with the time of day, so a
// running clock carries on through a reload or a locked phone.
import extra/undo
import ./device { Device }
import ./doubt { Doubt, doubt_about }
import ./hunt { Hunt }
import ./playtest { Act, Booking, Playtest, WallTime }
import ./puzzle { Id, Minutes }
import ./questions { HeldPress, HeldStep }
import ./saves
import ./upset { Upset, upsets }

// An earlier version still knows when its clock was last read. So going back to it loses no time,
// and leaves things as if the mistake had never been made.
data Version { playtest: Playtest, made_by: Text }

pub table Direction | label: Str {
  undo              | "Undo"
  redo              | "Redo"
}

pub live draft = saves.draft.value

var history = undo.History<Version>.new(max_steps: 100)

pub var last_change = ""
pub live can_undo = @history.can_undo()
pub live can_redo = @history.can_redo()

pub var now = wall_time()

pub live under_way = saves.tests.value.under_way.map(it => it.as_of(@now))
pub live finished = saves.tests.value.finished

pub fn find(id: Id) -> Playtest? {
  if @finished.first_where(it => it.booking.id == id) is some(found) { return found }
  if @under_way?.booking.id == id { @under_way } else { none }
}

fn wall_time() -> WallTime { WallTime(Device.now().seconds()) }

fn end_history(cause: questions.Event) {
  @history.clear()
  questions.withdraw_after(cause)
}

// The other tab has counted the time up to its save, and Undo mustn't erase what it did.
pub fn hear_other_tab() {
  @now = wall_time()
  end_history(:change_in_another_tab)
}

// If the device's clock has been set back, this saves the time that was counted before that, and
// counts on from the new reading. Undo's versions go by the old clock, so they're forgotten.
fn read_clock() {
  before = @now
  @now = wall_time()
  playtest = saves.tests.value.under_way else return
  (counted_to, time) = (max(before, playtest.counted_to), @now)
  if time >= counted_to { return }
  end_history(:clock_set_back)
  saves.tests.change(it => {
    // Another tab may have got there first.
    if it.under_way == playtest { it.under_way = playtest.as_of(counted_to).as_of(time) }
  })
}

task keep_time {
  loop {
    await until (saves.tests.value.under_way?.is_running else false)
      or questions.undo.subject is not none
      or questions.test_clashes.subject is not none
    read_clock()
    await sleep(1s - Duration.from_ms(Device.now().ms() % 1000))
  }
}

// Waits until the device's clock has been read at this time or later.
pub fn reach(time: Int) { await until @now >= time }

// Returns false if there are no puzzles, or if another tab has begun a test already.
pub fn begin(hunt: Hunt, team: Str, is_rehearsal: Bool = false) -> ignorable Bool {
  read_clock()
  started = @now
  saves.tests.change(it => {
    if it.under_way is not none { return false }
    it.begun += 1
    name: Text = if team.is_blank() { "Team {it.begun}" } else { team.trim() }
    booking = Booking { id: it.begun, team: name, hunt: hunt.label(), is_rehearsal }
    it.under_way = Playtest.begin(booking, hunt.puzzles_to_test(), started)
    it.under_way is not none
  })
}

// A note that's still being written goes in the report.
pub fn finish(id: Id) {
  saves.draft.read_again()
  read_clock()
  (time, note) = (@now, @draft)
  end_history(:finish)
  is_finished = saves.tests.change(it => {
    if it.under_way?.booking.id != id { return false }
    var playtest = it.under_way.take() else return false
    if not note.is_blank() { playtest.record(:note(note.trim()), time) }
    playtest.finish(time)
    it.finished.push(playtest)
    true
  })

  if is_finished { set_draft("") }
}

// Takes up a finished test again, unless another is under way.
pub fn reopen(id: Id) {
  saves.tests.change(it => {
    if it.under_way is not none { return }
    at = it.finished.find_where(playtest => playtest.booking.id == id) else return
    it.under_way = it.finished.remove(at)
  })
}

pub fn delete(id: Id) {
  saves.tests.change(it => it.finished.retain(playtest => playtest.booking.id != id))
}

// This tab may not have heard of another's save yet, and mustn't write over it, so it reads again
// first. It's none if the team has left the puzzle on the screen, which is the one that was meant.
fn current_version() -> Version? {
  shown = saves.tests.value.under_way.map(it => (it.booking.id, it.current))
  saves.tests.read_again()
  read_clock()
  playtest = try saves.tests.value.under_way
  if shown != (playtest.booking.id, playtest.current) { return none }
  Version { playtest, made_by: @last_change }
}

fn save(version: Version) {
  @last_change = version.made_by
  questions.withdraw_after(:change_in_this_tab)
  saves.tests.change(it => it.under_way = copy version.playtest)
}

// Makes the next version, from which Undo can go back to this one.
fn advance(before: Version, name: Str, make_change: fn(edit Playtest, WallTime)) -> Version {
  var playtest = copy before.playtest
  make_change(edit playtest, @now)
  @history.record(before)
  Version { playtest, made_by: name }
}

fn change(name: Str, make_change: fn(edit Playtest, WallTime)) {
  save(advance(current_version() else return, name, make_change))
}

fn step(direction: Direction, edit version: Version) -> ignorable Bool {
  match direction {
    :undo => @history.undo(edit version)
    :redo => @history.redo(edit version)
  }
}

// Undoes or redoes a change, unless that needs a yes, in which case it puts the question.
pub fn go(direction: Direction) {
  from = current_version() else return
  var to = copy from
  if not step(direction, edit to) { return }
  if upsets(from.playtest.as_of(@now), to.playtest.as_of(@now)).is_empty() { return save(to) }
  name = if direction == :undo { from.made_by } else { to.made_by }
  questions.undo.put(HeldStep { direction, change: name, leads_to: to.playtest })

  // A history can only be looked into by taking a step, so that's taken back.
  step(if direction == :undo { :redo } else { :undo }, edit to)
}

pub fn confirm_step() {
  var version = current_version() else return
  direction = questions.undo.subject?.direction else return
  if step(direction, edit version) { save(version) }
}

fn name_of(act: Act) -> Text {
  match act {
    :tick(_) => "tick"
    :untick(_) => "untick"
    :backdate(_) => "earlier tick"
    :give(_, _) => "hint"
    :hold => "wait"
    :ask(_) => "request"
    :never_mind(_) => "never mind"
    :note(_) => "note"
    :begin_legwork => "legwork"
    :end_legwork => "legwork’s end"
    :backdate_spell(edge) => "earlier {edge.name}"
    :solve => "solve"
    :unsolve => "unsolve"
  }
}

fn with_act(before: Version, act: Act) -> Version {
  advance(before, name_of(act), (it, time) => it.record(act, time))
}

// Returns false if it puts a question instead, or if another tab has moved the team on or finished
// the test.
pub fn record(act: Act) -> ignorable Bool {
  before = current_version() else return false
  if doubt_about(act, before.playtest.as_of(@now).attempt()) is some(found) {
    questions.press.put(HeldPress { act, doubt: found })
    return false
  }

  save(with_act(before, act))
  true
}

// Records the press that was held. `first` is recorded in the same second, as a press of its own.
pub fn confirm_press(first: Act? = none) {
  var version = current_version() else return
  held = questions.press.subject?.act else return
  if first is some(act) { version = with_act(version, act) }
  save(with_act(version, held))
}

pub fn set_draft(text: Str) { saves.draft.change(it => it = text) }

pub fn pick(puzzle: Size) { change("move", (it, time) => it.pick(puzzle, time)) }

pub fn start_on(puzzle: Size) { change("move", (it, time) => it.turn_to(puzzle, true, time)) }

pub fn set_running(is_running: Bool) {
  name = if is_running { "start" } else { "stop" }
  change(name, (it, time) => it.turn_to(it.current, is_running, time))
}

pub fn fast_forward() { change("jump", (it, time) => it.fast_forward(time)) }

pub fn wind_back(minutes: Minutes) {
  change("wind back", (it, time) => it.wind_back(minutes, time))
}
