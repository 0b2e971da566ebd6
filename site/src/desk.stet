// The moderator's desk has the test that's under way, and takes her presses. A change is saved with
// the time of day, so a running clock carries on through a reload or a locked phone.
import ./doubt { doubt_about }
import ./history { Direction }
import ./playtest { Act, Playtest, WallTime }
import ./puzzle { Minutes }
import ./questions { HeldPress }
import ./saves
import ./timekeeper
import ./upset { upsets }

pub live under_way = saves.tests.value.under_way.map(it => it.as_of(timekeeper.now))

// The other tab has counted the time up to its save, and Undo mustn't erase what it did.
pub fn hear_other_tab() {
  timekeeper.start_afresh()
  history.end(:change_in_another_tab)
}

// This tab may not have heard of another's save yet, and mustn't write over it, so it reads again
// first. It's none if the team has left the puzzle on the screen, which is the one that was meant.
fn current_version() -> Playtest? {
  shown = saves.tests.value.under_way.map(it => (it.booking.id, it.current))
  saves.tests.read_again()
  timekeeper.read_clock()
  playtest = try saves.tests.value.under_way
  if shown == (playtest.booking.id, playtest.current) { playtest } else { none }
}

fn save(playtest: Playtest) {
  questions.withdraw_after(:change_in_this_tab)
  saves.tests.change(it => it.under_way = copy playtest)
}

// Makes the next version, from which Undo can go back to this one.
fn advance(before: Playtest, name: Str, make_change: fn(edit Playtest, WallTime)) -> Playtest {
  var playtest = copy before
  make_change(edit playtest, timekeeper.now)
  history.record(before, name)
  playtest
}

fn change(name: Str, make_change: fn(edit Playtest, WallTime)) {
  save(advance(current_version() else return, name, make_change))
}

pub fn pick(puzzle: Size) { change("move", (it, time) => it.pick(puzzle, time)) }

pub fn start_on(puzzle: Size) { change("move", (it, time) => it.turn_to(puzzle, true, time)) }

pub fn set_running(is_running: Bool) {
  name = if is_running { "start" } else { "stop" }
  change(name, (it, time) => it.turn_to(it.current, is_running, time))
}

pub fn fast_forward() { change("jump", (it, time) => it.fast_forward(time)) }

pub fn wind_back(minutes: Minutes) {
  change("wind back", (it, time) => it.wind_back(minutes, time))
}

fn name_of(act: Act) -> Text {
  match act {
    :tick(_) => "tick"
    :untick(_) => "untick"
    :backdate(_) => "earlier tick"
    :give(_, _) => "hint"
    :hold => "wait"
    :ask(_) => "request"
    :never_mind(_) => "never mind"
    :note(_) => "note"
    :begin_legwork => "legwork"
    :end_legwork => "legwork’s end"
    :backdate_spell(edge) => "earlier {edge.name}"
    :solve => "solve"
    :unsolve => "unsolve"
  }
}

fn with_act(before: Playtest, act: Act) -> Playtest {
  advance(before, name_of(act), (it, time) => it.record(act, time))
}

// Records a press, unless there's a doubt about it, in which case it puts the question.
pub fn record(act: Act) {
  before = current_version() else return
  if doubt_about(act, before.as_of(timekeeper.now).attempt()) is some(doubt) {
    questions.press.put(HeldPress { act, doubt })
  } else {
    save(with_act(before, act))
  }
}

// Records the press that was held. `first` is recorded in the same second, as a press of its own.
pub fn confirm_press(first: Act? = none) {
  var playtest = current_version() else return
  held = questions.press.subject?.act else return
  if first is some(act) { playtest = with_act(playtest, act) }
  save(with_act(playtest, held))
}

// There's never a doubt about a note. This returns false if another tab has moved the team on or
// finished the test.
pub fn add_note(text: Str) -> Bool {
  before = current_version() else return false
  save(with_act(before, :note(text)))
  true
}

// Undoes or redoes a change, unless that needs a yes, in which case it puts the question.
pub fn go(direction: Direction) {
  from = current_version() else return
  step = history.look_ahead(direction, from) else return
  if upsets(from.as_of(timekeeper.now), step.leads_to.as_of(timekeeper.now)).is_empty() {
    save(history.take_step(direction, from) else return)
  } else {
    questions.undo.put(step)
  }
}

// Takes the step that was held.
pub fn confirm_step() {
  from = current_version() else return
  direction = questions.undo.subject?.direction else return
  save(history.take_step(direction, from) else return)
}
