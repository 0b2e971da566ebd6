// The presses that aren't recorded until the moderator has answered a question.
import ./attempt { Attempt, has_request, is_in_legwork }
import ./playtest { Act, Playtest, WallTime }
import ./puzzle { Insight }

// The page can't know whether she has read out the hint that they asked for.
pub type Doubt = unrecorded_hint(insight: Insight, step: Size)

pub fn doubt_about(act: Act, attempt: Attempt) -> Doubt? {
  claim (result is some(:unrecorded_hint(_, _)))
    == (has_request(attempt)
      and not is_in_legwork(attempt)
      and (act is :solve or (act is :tick(id) and attempt.request == id)))

  // It names the hint that's on offer, so a yes can give that.
  claim if result is some(:unrecorded_hint(insight, step)) {
    attempt.offer() is some(offer) and offer.insight == insight and offer.step == step
  }

  asked = try attempt.asked_about()
  if act != :solve and act != :tick(asked.id) { return none }
  offer = try attempt.offer()
  :unrecorded_hint(offer.insight, offer.step)
}

spec fn after_press(playtest: Playtest, act: Act, now: WallTime) -> Attempt {
  var later = playtest
  later.record(act, now)
  later.attempt()
}

// What a press can't do without a question, whichever press it is.
pub proof fn does_no_harm_unasked(playtest: Playtest, act: Act, now: WallTime) {
  require doubt_about(act, playtest.as_of(now).attempt()) is none

  spec before = playtest.as_of(now).attempt()
  spec after = after_press(playtest, act, now)

  // A team never gets what it asked about while that hint is on offer.
  claim if before.offer() is some(offer) and before.request == offer.insight.id {
    not after.is_solved and not after.reached.has(offer.insight.id)
  }
}
