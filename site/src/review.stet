// What an attempt shows about its puzzle: when the team was stuck, and where it skipped ahead.
// All of it is worked out afresh from the ticks, so correcting a tick corrects the report.
import ./attempt { Attempt, hold_length, minute }
import ./progress { Reached, Seconds, came_in_order, skipped_for, still_needed, within_reach_since }
import ./puzzle { Id, Insight, usual_wait }
import ./spells { never_runs_back, reading_at, runs_between_spells, was_legwork }
import ./stuck {
  finds_what_was_needed, had_reached, is_overdue, is_uneventful, stays_as_it_was, was_open,
  was_stuck,
}

pub data Stretch { key from: Seconds, to: Seconds, is_stuck: Bool }

// `insight` is none if the team skipped to the answer.
pub data Skip { at: Seconds, insight: Text?, over: List<Text> }

pub table Standing | label: Str {
  unaided          | "Reached unaided"
  hinted           | "Reached with help"
  ahead            | "Reached early"
  skipped          | "Skipped"
  open             | "Within reach"
  locked           | "Out of reach"
}

// The team reached this insight before one that it builds on.
spec fn is_ahead(attempt: Attempt, insight: Insight) -> Bool {
  attempt.reached.has(insight.id)
    and insight.needs.any(need => not came_in_order(attempt.reached, need, insight.id))
}

pub fn standing_of(attempt: Attempt, insight: Insight) -> Standing {
  claim (result == :ahead) == is_ahead(attempt, insight)
  claim (result is :unaided | :hinted | :ahead) == attempt.reached.has(insight.id)
  claim if result is :unaided | :hinted {
    (result == :hinted) == attempt.given.any(it => it.insight == insight.id)
  }

  if attempt.reached.has(insight.id) {
    if not skipped_for(insight, attempt.reached).is_empty() { return :ahead }
    return if attempt.hints_given(insight.id) == 0 { :unaided } else { :hinted }
  }

  if attempt.is_solved { return :skipped }
  if not still_needed(attempt.puzzle, attempt.reached).has(insight.id) { return :skipped }
  if within_reach_since(insight, attempt.reached) is none { :locked } else { :open }
}

fn reached_by(attempt: Attempt, moment: Seconds) -> Reached {
  claim every id: Id { result.has(id) == had_reached(attempt, id, moment) }

  var reached = copy attempt.reached
  reached.retain((_, at) => at <= moment)
  reached
}

// The insights that the team needed at that moment, and could have had.
fn open_at(attempt: Attempt, moment: Seconds) -> List<Insight> {
  claim every i, insight in attempt.puzzle.insights {
    result.has(insight) == was_open(attempt, i, moment)
  }

  claim result.all(it => attempt.puzzle.insights.has(it))

  reached = reached_by(attempt, moment)
  needed = still_needed(attempt.puzzle, reached)
  proof finds_what_was_needed(attempt, moment, needed, 0)
  attempt.puzzle.insights.filter(
    it => needed.has(it.id) and it.needs.all(need => reached.has(need))
  )
}

// When an insight came within reach, and when the team reached it, went past it or stopped. It's
// none if the team was never looking for it.
pub fn search_for(attempt: Attempt, insight: Insight) -> (Seconds, Seconds)? {
  from = try within_reach_since(insight, attempt.reached)
  if attempt.reached.get(insight.id) is some(at) {
    return if at < from { none } else { (from, at) }
  }

  if not open_at(attempt, from).has(insight) { return none }
  ticks = attempt.reached.values().sorted()
  passed = ticks.first_where(at => at > from and not open_at(attempt, at).has(insight))
  (from, passed else attempt.elapsed)
}

// The wait before an insight's first hint is how long its author thinks it fair to look for it.
fn overdue_at(attempt: Attempt, insight: Insight) -> Seconds? {
  claim every moment: Int {
    is_overdue(attempt, insight, moment) == (result is some(due) and due <= moment)
  }

  proof never_runs_back(attempt.spells)
  since = try within_reach_since(insight, attempt.reached)
  attempt.wait_ends(since, (insight.hints.first()?.wait else usual_wait) * minute)
}

// A team is stuck when everything that it could be working on is overdue, unless it's doing
// legwork or the moderator has just said that it's close.
pub fn is_stuck_at(attempt: Attempt, moment: Seconds) -> Bool {
  claim result == was_stuck(attempt, moment)

  if attempt.spells.any(it => it.covers(moment)) { return false }
  if attempt.holds.any(start => start <= moment and attempt.waited(start, moment) < hold_length) {
    return false
  }

  open = open_at(attempt, moment)
  not open.is_empty() and open.all(it => overdue_at(attempt, it) is some(due) and due <= moment)
}

// Every moment at which the team may have got stuck or unstuck, in order.
fn turning_points(attempt: Attempt) -> List<Seconds> {
  claim every i in 1..result.size { result[i - 1] <= result[i] }
  claim every from: Seconds {
    every to: Seconds {
      if result.all(point => (point <= from) == (point <= to)) { is_uneventful(attempt, from, to) }
    }
  }

  var points = attempt.reached.values()
  points.append(attempt.puzzle.insights.filter_map(it => overdue_at(attempt, it)))
  points.extend(attempt.holds)
  points.append(attempt.holds.filter_map(start => attempt.wait_ends(start, hold_length)))
  points.append(attempt.spells.map(it => it.from))
  points.append(attempt.spells.filter_map(it => it.to))
  points.sorted()
}

pub fn Stretch.length(self) -> Seconds { @to - @from }

spec fn is_true_to_life(attempt: Attempt, stretch: Stretch) -> Bool {
  every second: Seconds {
    if stretch.from <= second < stretch.to { was_stuck(attempt, second) == stretch.is_stuck }
  }
}

pub fn stretches(attempt: Attempt) -> List<Stretch> {
  claim result.sum(it => it.length()) == attempt.elapsed
  claim every stretch in result { 0 <= stretch.from < stretch.to <= attempt.elapsed }
  claim result.is_empty() or result[0].from == 0
  claim every i in 1..result.size { result[i - 1].to == result[i].from }
  claim every stretch in result { is_true_to_life(attempt, stretch) }

  // A sound puzzle is never blamed for its legwork.
  claim every stretch in result {
    every second in stretch.from..stretch.to {
      not (stretch.is_stuck and was_legwork(attempt.spells, second))
    }
  }

  points = turning_points(attempt)

  // Nothing changes between one turning point and the next.
  prove every a: Seconds {
    every b: Seconds {
      if points.all(it => (it <= a) == (it <= b)) { was_stuck(attempt, a) == was_stuck(attempt, b) }
    }
  } by {
    stays_as_it_was(attempt, a, b)
  }

  var found = List<Stretch>(), from = 0, is_stuck = false
  for i, point in points {
    invariant found.sum(it => it.length()) == from and 0 <= from <= attempt.elapsed
    invariant found.is_empty() or found[found.size - 1].to == from
    invariant was_stuck(attempt, from) == is_stuck
    invariant every second: Seconds {
      if from <= second < attempt.elapsed and (i == points.size or second < points[i]) {
        was_stuck(attempt, second) == is_stuck
      }
    }

    spec start: Seconds = max(from, point)
    prove every second: Seconds {
      if start <= second and (i + 1 == points.size or second < points[i + 1]) {
        points.all(it => (it <= start) == (it <= second))
          and was_stuck(attempt, second) == was_stuck(attempt, start)
      }
    }

    if from < point < attempt.elapsed and is_stuck_at(attempt, point) != is_stuck {
      found.push(Stretch { from, to: point, is_stuck })
      (from, is_stuck) = (point, not is_stuck)
    }
  }

  if from < attempt.elapsed { found.push(Stretch { from, to: attempt.elapsed, is_stuck }) }
  found
}

// The legwork is part of the working time.
pub data Split { working: Seconds = 0, stuck: Seconds = 0, legwork: Seconds = 0 }

pub fn split(attempt: Attempt) -> Split {
  claim result.working >= 0 and result.stuck >= 0
  claim result.working + result.stuck == attempt.elapsed
  claim result.legwork == attempt.spells.sum(it => (it.to else attempt.elapsed) - it.from)
  claim 0 <= result.legwork <= result.working
  claim result.stuck == stretches(attempt).sum(it => if it.is_stuck { it.length() } else { 0 })

  all = stretches(attempt)
  var working = 0, stuck = 0
  for i, stretch in all {
    invariant working + stuck == all[..i].sum(it => it.length())
    invariant working + stuck == if i == 0 { 0 } else { all[i - 1].to }
    invariant stuck <= reading_at(attempt.spells, working + stuck)

    proof runs_between_spells(attempt.spells, stretch.from, stretch.to)
    if stretch.is_stuck { stuck += stretch.length() } else { working += stretch.length() }
  }

  Split { working, stuck, legwork: attempt.spells.sum(it => it.length_at(attempt.elapsed)) }
}

spec fn is_listed(attempt: Attempt, insight: Insight, listed: [Skip]) -> Bool {
  listed.any(
    it => it.insight == insight.label()
      and attempt.reached.get(insight.id) == it.at
      and names_what_was_passed(attempt, insight, it)
  )
}

// The skip names the prerequisites that came after this insight, or never, and no others.
spec fn names_what_was_passed(attempt: Attempt, insight: Insight, skip: Skip) -> Bool {
  skip.over
    == attempt.puzzle.insights
      .filter(
        it => insight.needs.has(it.id) and not came_in_order(attempt.reached, it.id, insight.id)
      )
      .map(it => it.label())
}

pub fn skips(attempt: Attempt) -> List<Skip> {
  // There's one for each insight that was reached early, with its name, its time and what it
  // passed.
  claim result.count(it => it.insight is not none)
    == attempt.puzzle.insights.count(it => is_ahead(attempt, it))
  claim every insight in attempt.puzzle.insights {
    if is_ahead(attempt, insight) { is_listed(attempt, insight, result) }
  }

  // And there's one more if the team solved the puzzle with insights still to find.
  spec left = still_needed(attempt.puzzle, attempt.reached)
  spec solved_early = attempt.is_solved and not left.is_empty()
  claim result.count(it => it.insight is none) == if solved_early { 1 } else { 0 }
  claim every skip in result {
    if skip.insight is none {
      skip.at == attempt.elapsed
        and skip.over == attempt.puzzle.insights.filter(it => left.has(it.id)).map(it => it.label())
    }
  }

  claim every i in 1..result.size { result[i - 1].at <= result[i].at }

  var found = List<Skip>()
  for i, insight in attempt.puzzle.insights {
    invariant found.count(it => it.insight is none) == 0
    invariant found.count(it => it.insight is not none)
      == attempt.puzzle.insights[..i].count(it => is_ahead(attempt, it))
    invariant every earlier in attempt.puzzle.insights[..i] {
      if is_ahead(attempt, earlier) { is_listed(attempt, earlier, found) }
    }

    at = attempt.reached.get(insight.id) else continue
    over = attempt.puzzle.labels_of(skipped_for(insight, attempt.reached))
    prove over.is_empty() == not is_ahead(attempt, insight)
    if not over.is_empty() { found.push(Skip { at, insight: insight.label(), over }) }
  }

  needed = still_needed(attempt.puzzle, attempt.reached)
  if attempt.is_solved and not needed.is_empty() {
    over = attempt.puzzle.insights.filter(it => needed.has(it.id)).map(it => it.label())
    found.push(Skip { at: attempt.elapsed, insight: none, over })
  }

  found.sorted_by(it => it.at)
}
