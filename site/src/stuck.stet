// What it means for a team to have been stuck at some moment. None of this runs: the report works
// it out in its own way, in `review`, and is proved to agree.
import ./attempt { Attempt, differs_only_in_help, time_waited }
import ./puzzle { Id, Insight }
import ./spells { was_legwork }

// The wait for the insight's first hint, or five minutes, has passed since each prerequisite, not
// counting legwork.
pub spec fn is_overdue(attempt: Attempt, insight: Insight, moment: Int) -> Bool {
  wait = 60 * if insight.hints.is_empty() { 5 } else { insight.hints[0].wait }
  time_waited(attempt, 0, moment) >= wait
    and insight.needs.all(
      need => attempt.reached.get(need) is some(at) and time_waited(attempt, at, moment) >= wait
    )
}

pub spec fn had_reached(attempt: Attempt, id: Id, moment: Int) -> Bool {
  attempt.reached.get(id) is some(at) and at <= moment
}

// The team lacked the insight at this position, which was an end in itself or led to a needed one.
spec fn was_needed(attempt: Attempt, i: Int, moment: Int) -> Bool {
  decreases attempt.puzzle.insights.size - i

  insights = attempt.puzzle.insights
  if i < 0 or i >= insights.size { return false }
  id = insights[i].id
  not had_reached(attempt, id, moment)
    and (insights.all(it => not it.needs.has(id)) or any j in i + 1..insights.size {
      insights[j].needs.has(id) and was_needed(attempt, j, moment)
    })
}

pub spec fn was_open(attempt: Attempt, i: Int, moment: Int) -> Bool {
  was_needed(attempt, i, moment)
    and attempt.puzzle.insights[i].needs.all(need => had_reached(attempt, need, moment))
}

// The team was doing legwork, or the moderator had just said that it was close.
pub spec fn was_excused(attempt: Attempt, moment: Int) -> Bool {
  attempt.spells.any(
    it => it.from <= moment and (it.to is none or (it.to is some(end) and moment < end))
  ) or attempt.holds.any(start => start <= moment and time_waited(attempt, start, moment) < 120)
}

// The team had something to find, all of that was overdue, and it had no excuse.
pub spec fn was_stuck(attempt: Attempt, moment: Int) -> Bool {
  insights = attempt.puzzle.insights
  not was_excused(attempt, moment)
    and (any i in 0..insights.size { was_open(attempt, i, moment) })
    and every i in 0..insights.size {
      if was_open(attempt, i, moment) { is_overdue(attempt, insights[i], moment) }
    }
}

// still_needed finds the insights that was_needed describes. This works up from the last one.
pub proof fn finds_what_was_needed(attempt: Attempt, moment: Int, needed: Set<Id>, first: Int) {
  require 0 <= first <= attempt.puzzle.insights.size
  require every insight in attempt.puzzle.insights {
    needed.has(insight.id)
      == (not had_reached(attempt, insight.id, moment)
        and (attempt.puzzle.insights.all(it => not it.needs.has(insight.id))
          or attempt.puzzle.insights.any(it => it.needs.has(insight.id) and needed.has(it.id))))
  }

  claim every i in first..attempt.puzzle.insights.size {
    needed.has(attempt.puzzle.insights[i].id) == was_needed(attempt, i, moment)
  }

  decreases attempt.puzzle.insights.size - first

  if first < attempt.puzzle.insights.size {
    finds_what_was_needed(attempt, moment, needed, first + 1)
  }
}

// Between these moments there's no tick, nothing falls overdue, and no hold or spell begins or
// ends.
pub spec fn is_uneventful(attempt: Attempt, from: Int, to: Int) -> Bool {
  attempt.reached.all((_, at) => (at <= from) == (at <= to))
    and attempt.puzzle.insights.all(
      it => is_overdue(attempt, it, from) == is_overdue(attempt, it, to)
    )
    and was_excused(attempt, from) == was_excused(attempt, to)
}

proof fn needs_the_same(attempt: Attempt, from: Int, to: Int, first: Int) {
  require 0 <= first <= attempt.puzzle.insights.size
  require attempt.reached.all((_, at) => (at <= from) == (at <= to))
  claim every i in first..attempt.puzzle.insights.size {
    was_needed(attempt, i, from) == was_needed(attempt, i, to)
  }

  decreases attempt.puzzle.insights.size - first

  if first < attempt.puzzle.insights.size { needs_the_same(attempt, from, to, first + 1) }
}

pub proof fn stays_as_it_was(attempt: Attempt, from: Int, to: Int) {
  require is_uneventful(attempt, from, to)

  claim was_stuck(attempt, from) == was_stuck(attempt, to)

  needs_the_same(attempt, from, to, 0)
}

proof fn needs_ignore_help(one: Attempt, other: Attempt, moment: Int, first: Int) {
  require 0 <= first <= one.puzzle.insights.size and differs_only_in_help(one, other)

  claim every i in first..one.puzzle.insights.size {
    was_needed(one, i, moment) == was_needed(other, i, moment)
  }

  decreases one.puzzle.insights.size - first

  if first < one.puzzle.insights.size { needs_ignore_help(one, other, moment, first + 1) }
}

// Asking never changes working or stuck time, and nor does the hint that it brings.
pub proof fn ignores_help(one: Attempt, other: Attempt, moment: Int) {
  require differs_only_in_help(one, other)

  claim was_stuck(one, moment) == was_stuck(other, moment)

  needs_ignore_help(one, other, moment, 0)
}
