// The rules derive everything from a few recorded times. This model does it the plain way instead,
// with a stopwatch for each insight that moves a second at a time, and the two have to agree.
import ./attempt { Attempt }
import ./fixtures
import ./puzzle { Legwork, Minutes, Puzzle }
import ./review

pub type Position = Int where 0 <= it <= 4
pub type Wait = Int where 1 <= it <= 3
type Step = work(u8) | tick(Position) | give | hold | begin_legwork | end_legwork

pub data Sketch { needs: List<Position>, waits: List<Wait>, legwork: Wait? = none }

pub data Watch {
  needs: List<Position>,
  waits: List<Wait>,
  has_legwork: Bool,
  is_reached: Bool = false,
  given: Int = 0,
  in_reach_for: Int = 0,
  waited: Int = 0,
}

pub data Model {
  watches: List<Watch> = [],
  quiet_for: Int = 0,
  held_for: Int = 0,
  stuck: Int = 0,
  is_in_legwork: Bool = false,
}

pub fn Model.is_needed(self, i: Int) -> Bool {
  var has_later = false, has_use = false
  for j, later in @watches {
    if later.needs.any(need => need == i) {
      has_later = true
      has_use = has_use or @is_needed(j)
    }
  }

  not @watches[i].is_reached and (has_use or not has_later)
}

pub fn Model.open(self) -> List<Int> {
  List.filled_by(@watches.size, i => Int(i)).filter(i => {
    @is_needed(i) and @watches[i].needs.all(need => @watches[need].is_reached)
  })
}

// Legwork stops every stopwatch.
pub fn Model.pass_second(edit self) {
  if @is_in_legwork { return }
  open = @open()
  is_stuck = open.all(
    i => @watches[i].in_reach_for >= 60 * (@watches[i].waits.first().map(it => Int(it)) else 5)
  )
  if is_stuck and not open.is_empty() and @held_for <= 0 { @stuck += 1 }
  for i in open {
    @watches[i].in_reach_for += 1
    @watches[i].waited += 1
  }

  @quiet_for -= 1
  @held_for -= 1
}

fn Watch.time_left(self) -> Int { 60 * @waits[@given] - @waited }

// The insight that gets the next hint, and the seconds until then.
pub fn Model.next(self) -> (Int, Int)? {
  if @is_in_legwork { return none }
  hintable = @open().filter(i => @watches[i].given < @watches[i].waits.size)
  first = try hintable.min_by(i => @watches[i].time_left())
  (first, max(@watches[first].time_left(), max(@quiet_for, 0)))
}

pub fn Model.give(edit self, i: Int) {
  @watches[i].given += 1
  @watches[i].waited = 0
  @quiet_for = max(@quiet_for, 60)
}

pub fn Model.hold(edit self) { (@quiet_for, @held_for) = (120, 120) }

fn Model.take_step(edit self, step: Step) {
  match step {
    :work(seconds) => for _ in 0..seconds { @pass_second() }
    :tick(i) => {
      if @watches[i].has_legwork and not @watches[i].is_reached { @is_in_legwork = true }
      @watches[i].is_reached = true
    }
    :give => if @next() is some((i, 0)) { @give(i) }
    :hold => if @next() is some((_, 0)) { @hold() }
    :begin_legwork => @is_in_legwork = true
    :end_legwork => @is_in_legwork = false
  }
}

fn take_step(edit attempt: Attempt, step: Step) {
  match step {
    :work(seconds) => attempt.work_for(seconds)
    :tick(i) => attempt.tick(i + 1)
    :give => if attempt.next_hint() is some(next) { attempt.give(next.insight.id, next.step) }
    :hold => attempt.hold()
    :begin_legwork => attempt.begin_legwork()
    :end_legwork => attempt.end_legwork()
  }
}

// An insight's id is one more than its position.
pub fn from_sketches(id: Int, sketches: [Sketch]) -> (Puzzle, Model) {
  var puzzle = Puzzle(id), model = Model {}
  for i, sketch in sketches {
    needs = sketch.needs.filter(need => need < i)
    fixtures.add(
      edit puzzle,
      "Insight {i}",
      needs.map(need => need + 1),
      sketch.waits.map(it => Minutes(it)),
    )
    puzzle.set_legwork(i + 1, sketch.legwork.map(it => Legwork { name: "Job {i}", minutes: it }))
    model.watches.push(Watch {
      needs,
      waits: sketch.waits,
      has_legwork: sketch.legwork is not none,
    })
  }

  (puzzle, model)
}

test "countdowns and stuck time agree with stopwatches" (sketches: [Sketch; 5], steps: List<Step>) {
  (puzzle, at_start) = from_sketches(1, sketches)
  var attempt = Attempt(puzzle), model = at_start

  // Generated waits are mostly short, so half a minute follows each step to let hints fall due.
  for step in steps.flat_map(it => [it, Step.work(30)]) {
    model.take_step(step)
    take_step(edit attempt, step)
    next = attempt.next_hint().map(it => (it.insight.id - 1, max(it.due - attempt.elapsed, 0)))
    expect next == model.next()
    expect review.split(attempt).stuck == model.stuck
  }
}
