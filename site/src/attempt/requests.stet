// The team asking for a hint.
part of attempt

// Asking sets aside the waits, and no other rule about who gets a hint.
pub spec fn can_ask_about(attempt: Attempt, id: Id) -> Bool {
  not attempt.is_solved
    and still_needed(attempt.puzzle, attempt.reached).has(id)
    and attempt.puzzle.insights.any(insight => {
      insight.id == id
        and is_fitting(attempt, insight)
        and attempt.given.count(it => it.insight == id) < insight.hints.size
    })
}

pub spec fn has_request(attempt: Attempt) -> Bool {
  attempt.request is some(id) and can_ask_about(attempt, id)
}

pub spec fn keeps_request_if_it_can(before: Attempt, after: Attempt) -> Bool {
  after.request
    == if before.request is some(id) and can_ask_about(after, id) { some(id) } else { none }
}

pub spec fn changes_only_request(before: Attempt, after: Attempt) -> Bool {
  identical(after, Attempt { ..before, request: after.request })
}

// They have the same clock, ticks, holds and spells, whatever their requests and hints.
pub spec fn differs_only_in_help(one: Attempt, other: Attempt) -> Bool {
  identical(other, Attempt { ..one, request: other.request, given: other.given })
}

// The insights that the team can ask about.
pub fn Attempt.askable(self) -> List<Insight> {
  claim every id: Id { result.any(it => it.id == id) == can_ask_about(self, id) }

  if @is_solved { return [] }
  needed = still_needed(@puzzle, @reached)
  @puzzle.insights.filter(insight => {
    needed.has(insight.id)
      and insight.needs.all(need => @reached.has(need))
      and @hints_given(insight.id) < insight.hints.size
  })
}

pub fn Attempt.asked_about(self) -> Insight? {
  claim (result is not none) == has_request(self)
  claim if result is some(insight) { @request == insight.id and @puzzle.insights.has(insight) }

  id = try @request
  @askable().first_where(it => it.id == id)
}

pub fn Attempt.ask(edit self, id: Id) {
  claim @request == if can_ask_about(old self, id) { some(id) } else { old @request }
  claim changes_only_request(old self, self)

  if @askable().any(it => it.id == id) { @request = id }
}

// The caller names the request that was on the screen, since another tab may have replaced it.
pub fn Attempt.never_mind(edit self, id: Id) {
  claim @request == if old @request == id { none } else { old @request }
  claim changes_only_request(old self, self)

  if @request == id { @request = none }
}

// Otherwise a later tick or untick could unseal a hint that the team no longer wants.
fn Attempt.drop_lapsed_request(edit self) {
  claim keeps_request_if_it_can(old self, self) and changes_only_request(old self, self)

  if @asked_about() is none { @request = none }
}
