// What follows from the insights that a team has reached: which come next, and which it skipped.
import ./puzzle { Id, Insight, Puzzle }

// A reading of one puzzle's own clock, which counts only the time that's spent on that puzzle.
pub type Seconds = Int

pub type Reached = Map<Id, Seconds>

// The moment from which the team could have had this insight.
pub fn within_reach_since(insight: Insight, reached: Reached) -> Seconds? {
  claim (result is not none) == insight.needs.all(need => reached.has(need))
  claim if result is some(since) {
    since >= 0
      and insight.needs.all(need => reached.get(need) is some(at) and at <= since)
      and (since == 0 or insight.needs.any(need => reached.get(need) == since))
  }

  var latest = 0
  for need in insight.needs { latest = max(latest, try reached.get(need)) }
  latest
}

// The insights that the team still has a use for. It has gone past any other that it lacks, so a
// hint for that would only send it backward.
pub fn still_needed(puzzle: Puzzle, reached: Reached) -> Set<Id> {
  claim every insight in puzzle.insights {
    result.has(insight.id)
      == (not reached.has(insight.id) and is_useful(puzzle, insight.id, result))
  }

  // That shares is_useful with the code, so this spells it out. The team has gone past an insight
  // when others build on it, and it needs none of those.
  claim every insight in puzzle.insights {
    is_passed = puzzle.insights.any(other => other.needs.has(insight.id))
      and puzzle.insights.all(other => not (other.needs.has(insight.id) and result.has(other.id)))
    result.has(insight.id) == not (reached.has(insight.id) or is_passed)
  }

  var needed = Set<Id>()
  for insight in reverse puzzle.insights {
    if not reached.has(insight.id) and is_useful(puzzle, insight.id, needed) {
      needed.add(insight.id)
    }
  }

  needed
}

// An insight is useful if it's an end in itself, or if something that's needed builds on it.
fn is_useful(puzzle: Puzzle, id: Id, needed: Set<Id>) -> Bool {
  puzzle.insights.all(other => not other.needs.has(id))
    or puzzle.insights.any(other => other.needs.has(id) and needed.has(other.id))
}

// The team had this prerequisite by the time that it reached the insight.
pub spec fn came_in_order(reached: Reached, need: Id, id: Id) -> Bool {
  reached.get(need) is some(first) and reached.get(id) is some(then) and first <= then
}

// The prerequisites that the team didn't have when it reached this insight.
pub fn skipped_for(insight: Insight, reached: Reached) -> List<Id> {
  claim every need: Id {
    result.has(need)
      == (reached.has(insight.id)
        and insight.needs.has(need)
        and not came_in_order(reached, need, insight.id))
  }

  at = reached.get(insight.id) else return []
  insight.needs.filter(need => not (reached.get(need) is some(need_at) and need_at <= at))
}
