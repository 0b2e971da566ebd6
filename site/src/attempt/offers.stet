// Which hint is on offer, and giving or holding it.
part of attempt

// The hint that the moderator can give now, because its countdown has ended or they asked for it.
pub data Offer { insight: Insight, step: Size, is_asked_for: Bool }

pub fn Attempt.offer(self) -> Offer? {
  claim if has_request(self) {
    result?.insight.id == if is_in_legwork(self) { none } else { @request }
  } else if @next_hint() is some(next) and next.due <= @elapsed {
    result is some(offer) and offer.insight == next.insight and offer.step == next.step
  } else {
    result is none
  }

  claim if result is some(offer) { offer.is_asked_for == has_request(self) }

  // Asked for or not, a hint is its insight's next, and is one that the team can use now.
  claim if result is some(offer) {
    not @is_solved
      and not is_in_legwork(self)
      and @puzzle.insights.has(offer.insight)
      and is_fitting(self, offer.insight)
      and still_needed(@puzzle, @reached).has(offer.insight.id)
      and offer.step == @given.count(it => it.insight == offer.insight.id)
      and offer.step < offer.insight.hints.size
  }

  // A hint that they didn't ask for never comes early.
  claim if result is some(offer) and @request != offer.insight.id {
    has_waited(self, offer.insight, @elapsed) and not is_left_to_think(self, @elapsed)
  }

  proof never_runs_back(@spells)
  if @asked_about() is some(insight) {
    if @open_spell() is not none { return none }
    return Offer { insight, step: @hints_given(insight.id), is_asked_for: true }
  }

  next = try @next_hint()
  if next.due > @elapsed { return none }
  Offer { insight: next.insight, step: next.step, is_asked_for: false }
}

// The caller names the hint that was read out, and nothing happens unless that one is on offer.
pub fn Attempt.give(edit self, insight: Id, step: Size) {
  claim if (old self).offer() is some(it) and it.insight.id == insight and it.step == step {
    @given
        == old @given
          + [GivenHint { insight, step, at: @elapsed, was_asked_for: has_request(old self) }]
      and @request is none
  } else {
    identical(self, old self)
  }

  offered = @offer() else return
  if offered.insight.id != insight or offered.step != step { return }
  @add_hint(GivenHint { insight, step, at: @elapsed, was_asked_for: offered.is_asked_for })
}

// This is apart from `give` so that the prover needs only these facts about the offer.
fn Attempt.add_hint(edit self, hint: GivenHint) {
  proved require hint.step == @hints_given(hint.insight)
  proved require hint.at == @elapsed and not is_in_legwork(self)

  @given.push(hint)
  @request = none
}

// Puts off the hint that's on offer, and any other. One that was asked for can't be put off, since
// a hold counts as working time.
pub fn Attempt.hold(edit self) {
  if @offer() is some(offered) and not offered.is_asked_for { @holds.push(@elapsed) }
}
