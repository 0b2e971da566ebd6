// A moderator with two tabs presses generated buttons, and what the page shows has to agree with
// session.tests. Undo belongs to the page and not to the rules, so it's modeled here.
import json
import random
import test_tabs { BrowserTab, css, open_tab, wait }
import ./hunt { Hunt }
import ./model { Position, Sketch, Wait }
import ./pages { next_hint, prepare_wind_back }
import ./session { Break, Place, Sequel, Session, Step, Tape, sequel_steps }
import ./wording { clock }

// What the moderator does next about a step that she has taken.
type Afterthought =
  | nothing
  | undo
  | undo_later
  | undo_twice
  | undo_and_redo
  | undo_and_redo_later
  | redo
  | reload
  | switch_tabs

// Each way that things might have gone. Time passes in all of them, so after Undo it's as if the
// mistake had never been made. Only the tab that made the last change can go back.
data Desk {
  session: Session,
  past: List<Session> = [],
  future: List<Session> = [],
  changed_in: Int = 0,
  tabs: List<BrowserTab>,
  in_front: Int = 0,
}

fn Desk.tab(self) -> BrowserTab { @tabs[@in_front] }

fn Desk.pass(edit self, seconds: u8) {
  wait(1s * seconds)
  @session.take_step(:wait(seconds))
  for edit other in @past { other.take_step(:wait(seconds)) }
  for edit other in @future { other.take_step(:wait(seconds)) }
  @expect_same()
}

// The control for a step, if the page ought to have one now.
fn control_for(step: Step, session: Session) -> Text? {
  tape = session.tapes[session.current]
  is_due = tape.shown() is some((_, 0))
  match step {
    :tick(i) if tape.ticked_at(i) is none => "Insight {i}"
    :untick(i) if tape.ticked_at(i) is not none => "Insight {i}"
    :backdate(i) if can_backdate(session, i) => "Earlier: Insight {i}"
    :give if is_due => "I’ve given this hint"
    :hold if is_due and tape.request is none => "They’re close: wait 2 minutes"
    :ask(i) if tape.can_ask(i) and tape.request != Int(i) => "They asked: Insight {i}"
    :never_mind if tape.request is not none => "Never mind"
    :note => "Add note"
    :begin_legwork if not tape.is_solved and not tape.model.is_in_legwork => "They’re doing legwork"
    :end_legwork if tape.model.is_in_legwork => "Legwork’s done"
    :backdate_start if moves_spell(session, step) => "Earlier: the start of the legwork"
    :backdate_end if moves_spell(session, step) => "Earlier: the end of the legwork"
    :solve if not tape.is_solved => "They solved it"
    :unsolve if tape.is_solved => "Not solved after all"
    :turn_to(place) if place != session.current => "Move the team to Untitled puzzle {place + 1}"
    :start if not session.is_started and not tape.is_solved => "Start the clock"
    :stop if session.is_running() => "Stop the clock"
    :wind_back(_) => "Wind back"
    else => none
  }
}

fn can_backdate(take session: Session, i: Position) -> Bool {
  before = session.tapes[session.current].ticked_at(i)
  session.take_step(:backdate(i))
  session.tapes[session.current].ticked_at(i) != before
}

fn moves_spell(take session: Session, step: Step) -> Bool {
  before = session.tapes[session.current].spells()
  session.take_step(step)
  session.tapes[session.current].spells() != before
}

fn Desk.take_step(edit self, step: Step) {
  if step is :wait(seconds) { return @pass(seconds) }
  control = control_for(step, @session) else return
  tab = @tab()
  if step is :note { tab.type("Note for the author", "Hmm") }
  if step is :wind_back(minutes) { prepare_wind_back(tab, "{minutes}") }
  tab.click(control)
  asked = question_for(step, @session.tapes[@session.current])
  expect tab.texts(css("dialog h2")).first() == asked

  // If she's asked, she first backs out, which has to change nothing, and then takes her time.
  if asked is not none {
    tab.press("escape")
    @expect_same()
    tab.click(control)
    @pass(2)
    if step is :untick(_) {
      tab.click("Yes, untick it")
    } else if @past.size % 2 == 0 {
      tab.click("Yes, I gave it")
      @record(:give)
    } else {
      tab.click("No, I didn’t")
    }
  }

  @record(step)
  @pass(1)
}

fn Desk.record(edit self, step: Step) {
  if @changed_in != @in_front { @past.clear() }
  @changed_in = @in_front
  @past.push(@session)
  @future.clear()
  @session.take_step(step)
}

// What the moderator has to be asked before this step is taken.
fn question_for(step: Step, tape: Tape) -> Text? {
  is_on_offer = tape.request is not none and not tape.model.is_in_legwork
  match step {
    :tick(i) if is_on_offer and tape.request == Int(i) => "Did you give this hint?"
    :solve if is_on_offer => "Did you give this hint?"
    :untick(i) if is_settled(tape, i) => "Untick “Insight {i}”?"
    else => none
  }
}

fn is_settled(tape: Tape, i: Position) -> Bool {
  tape.squares[..max(tape.squares.size - 60, 0)].any(marks => marks.has(:tick(i)))
    or tape.model.watches.any(it => it.is_reached and it.needs.has(i))
}

// What the moderator has to agree to before one session takes the place of another.
fn warnings(from: Session, to: Session) -> List<Text> {
  var found = List<Text>()
  for place, tape in from.tapes {
    other = to.tapes[place]
    (name, gain) = ("Untitled puzzle {place + 1}", other.elapsed() - tape.elapsed())
    if gain >= 60 { found.push("{name} gains {clock(gain)}.") }
    if gain <= -60 { found.push("{name} loses {clock(-gain)}.") }
    for i, watch in tape.model.watches {
      if other.model.watches[i].given >= watch.given { continue }
      hint = "Hint {watch.given} of {watch.waits.size} for “Insight {i}”"
      found.push("{hint} is taken back: “Insight {i} hint {watch.given}”")
    }
  }

  found
}

// If she's asked, she first says no, which has to change nothing, and then yes.
fn Desk.agree_to(self, other: Session, accept: Str, press: fn()) {
  asked = warnings(@session, other)
  press()
  expect @tab().texts(css("dialog li")) == asked
  if asked.is_empty() { return }
  @tab().press("escape")
  @expect_same()
  press()
  @tab().click(accept)
}

fn Desk.undo(edit self) {
  if @changed_in != @in_front { return }
  tab = @tab()
  @agree_to(@past.last() else return, "Undo it", () => tab.press("ctrl+z"))
  earlier = @past.pop() else return
  @future.push(replace(edit @session, earlier))
  @pass(3)
}

fn Desk.redo(edit self) {
  if @changed_in != @in_front { return }
  tab = @tab()
  @agree_to(@future.last() else return, "Redo it", () => tab.click("Redo"))
  later = @future.pop() else return
  @past.push(replace(edit @session, later))
  @pass(2)
}

fn Desk.think_again(edit self, afterthought: Afterthought) {
  match afterthought {
    :nothing => {}
    :undo => @undo()
    :undo_later => {
      @pass(59)
      @undo()
    }
    :undo_twice => for _ in 0..2 { @undo() }
    :undo_and_redo => {
      @undo()
      @redo()
    }
    :undo_and_redo_later => {
      @undo()
      @pass(56)
      @redo()
    }
    :redo => @redo()
    :reload => {
      @tab().reload()
      if @changed_in == @in_front { (@past, @future) = ([], []) }
    }
    :switch_tabs => @in_front = 1 - @in_front
  }
}

fn panel_for(tape: Tape) -> Text {
  (i, left) = tape.shown() else return ""
  watch = tape.model.watches[i]
  subject = "Hint {watch.given + 1} of {watch.waits.size} | Insight {i}"
  if left > 0 {
    "{clock(left)} | {subject}"
  } else {
    "{subject} | Insight {i} hint {watch.given + 1}"
  }
}

fn Desk.expect_same(self) {
  tape = @session.tapes[@session.current]
  ticks = [0, 1, 2, 3, 4].filter_map(i => tape.ticked_at(i)).map(at => "Reached at {clock(at)}")
  open = tape.spells().filter(it => it.1 is none).map(it => clock(tape.elapsed() - it.0))
  for number, tab in @tabs {
    expect tab.texts(css(".puzzle-time")) == @session.tapes.map(it => clock(it.elapsed()))
    expect (tab.count(css(".running")) == 1) == @session.is_running()
    expect next_hint(tab) == panel_for(tape)
    expect (tab.count(css(".asked")) == 1) == (tape.request is not none)
    expect tab.count(css(".ask")) == [0, 1, 2, 3, 4].count(i => tape.can_ask(i))
    expect tab.texts(css(".spell-length")) == open
    expect tab.texts(css(".is-reached .standing")).map(it => "{it.cut(',').0}") == ticks
    expect tab.count(css(".is-given")) == tape.model.watches.sum(it => it.given)
    expect tab.is_disabled(css("button", showing: "Undo"))
      == (number != @changed_in or @past.is_empty())
    expect tab.is_disabled("Redo") == (number != @changed_in or @future.is_empty())
  }
}

fn draw_sketch(edit dice: random.Rng) -> Sketch {
  Sketch {
    needs: List.filled_by(dice.below(4), _ => Position(dice.below(5))),
    waits: List.filled_by(dice.below(4), _ => Wait(1 + dice.below(2))),
    legwork: if dice.below(4) == 0 { Wait(1) } else { none },
  }
}

// A round has every kind of step once, in any order. An insight is ticked just before each
// correction, so that there's something to correct.
fn draw_round(edit dice: random.Rng) -> List<Step> {
  (slip, late) = (Position(dice.below(5)), Position(dice.below(5)))
  (first, second) = (Position(dice.below(5)), Position(dice.below(5)))
  var groups: List<List<Step>> = [
    [:tick(slip), :untick(slip)],
    [:tick(late), :backdate(late)],
    [:untick(late)],
    [:ask(first), :solve, :unsolve],
    [:solve, :turn_to(Place(dice.below(3)))],
    [:stop, :start],
    [:begin_legwork, :backdate_start, :wait(25), :end_legwork, :backdate_end],
    [:give],
    [:hold],
    [:ask(first), :ask(second), :tick(second)],
    [:ask(second), :never_mind],
    [:note],
    [:turn_to(Place(dice.below(3)))],
    [:wind_back(Break(1 + dice.below(2)))],
  ]

  dice.shuffle(edit groups)
  groups.flat_map(it => it)
}

// A run takes seconds, which is too long for the 200 that a test with parameters gets. So it has
// fixed seeds. Raise their number for a longer search.
test "two tabs agree with paper tapes, through Undo, Redo and reloads" with test_tabs {
  set_time_limit(5m)
  var dice = random.new(each(1, 2, 3, 4))
  hunt = List.filled_by(3, _ => List.filled_by(5, _ => draw_sketch(edit dice)))
  (puzzles, at_start) = session.begin(hunt, false)
  first = open_tab("/")
  first.store(:unsent, "hunt", json.encode(Hunt { puzzles }))
  first.click("Begin the test")
  var desk = Desk { session: at_start, tabs: [first, open_tab("/")] }
  desk.pass(1)
  for _ in 0..3 {
    for step in draw_round(edit dice) {
      desk.take_step(step)
      desk.think_again(Afterthought.all[dice.below(Afterthought.all.size)])
      for sequel in sequel_steps(Sequel.all[dice.below(Sequel.all.size)]) { desk.take_step(sequel) }
    }
  }
}
