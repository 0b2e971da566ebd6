// The presses that aren't recorded until the moderator has answered a question.
import ./attempt { Attempt, has_request, is_in_legwork, minute }
import ./playtest { Act, Playtest, WallTime }
import ./progress { Seconds, came_in_order }
import ./puzzle { Id, Insight }

// The page can't know whether she has read out the hint that they asked for, or whether her finger
// slipped.
pub type Doubt =
  | unrecorded_hint(insight: Insight, step: Size)
  | settled_tick(insight: Insight, at: Seconds)

pub fn doubt_about(act: Act, attempt: Attempt) -> Doubt? {
  claim (result is some(:unrecorded_hint(_, _)))
    == (has_request(attempt)
      and not is_in_legwork(attempt)
      and (act is :solve or (act is :tick(id) and attempt.request == id)))

  // It names the hint that's on offer, so a yes can give that.
  claim if result is some(:unrecorded_hint(insight, step)) {
    attempt.offer() is some(offer) and offer.insight == insight and offer.step == step
  }

  claim (result is some(:settled_tick(_, _)))
    == (act is :untick(id)
      and attempt.puzzle.insights.any(it => it.id == id)
      and attempt.reached.get(id) is some(at)
      and (attempt.elapsed - at >= 60
        or attempt.puzzle.insights.any(it => attempt.reached.has(it.id) and it.needs.has(id))))

  claim if result is some(:settled_tick(insight, at)) {
    act == :untick(insight.id)
      and attempt.puzzle.insights.has(insight)
      and attempt.reached.get(insight.id) == at
  }

  if act is :untick(id) { return doubt_about_untick(id, attempt) }
  asked = try attempt.request
  if act != :solve and act != :tick(asked) { return none }
  offer = try attempt.offer()
  if offer.is_asked_for { :unrecorded_hint(offer.insight, offer.step) } else { none }
}

fn doubt_about_untick(id: Id, attempt: Attempt) -> Doubt? {
  insight = try attempt.puzzle.insights.first_where(it => it.id == id)
  at = try attempt.reached.get(id)
  is_built_on = attempt.puzzle.insights.any(it => it.needs.has(id) and attempt.reached.has(it.id))
  if is_built_on or at <= attempt.elapsed - minute { :settled_tick(insight, at) } else { none }
}

// This is just for the proof below, which can't call a method that edits.
fn after_press(playtest: Playtest, act: Act, now: WallTime) -> Attempt {
  var later = playtest
  later.record(act, now)
  later.attempt()
}

// What a press can't do without a question, whichever press it is.
pub proof fn does_no_harm_unasked(playtest: Playtest, act: Act, now: WallTime) {
  require doubt_about(act, playtest.as_of(now).attempt()) is none

  spec before = playtest.as_of(now).attempt()
  spec after = after_press(playtest, act, now)

  // A team never gets what it asked about while that hint is on offer.
  claim if before.offer() is some(offer) and before.request == offer.insight.id {
    not after.is_solved and not after.reached.has(offer.insight.id)
  }

  // No tick that's a minute old is discarded.
  claim every insight in before.puzzle.insights {
    if before.reached.get(insight.id) is some(at) and before.elapsed - at >= 60 {
      after.reached.has(insight.id)
    }
  }

  // An insight that was reached after its prerequisite never turns into a skip.
  claim every insight in before.puzzle.insights {
    every need in insight.needs {
      if came_in_order(before.reached, need, insight.id) and after.reached.has(insight.id) {
        came_in_order(after.reached, need, insight.id)
      }
    }
  }
}
