// Ticking and unticking an insight, and what follows for legwork and a request.
part of attempt

// Every other insight is ticked or not as it was, at the same time, and nothing else has changed
// but perhaps the spells and the request.
pub spec fn changes_one_tick(before: Attempt, after: Attempt, id: Id) -> Bool {
  identical(after, Attempt {
    ..before,
    reached: after.reached,
    spells: after.spells,
    request: after.request,
  })
    and every other: Id {
      other == id or after.reached.get(other) == before.reached.get(other)
    }
}

// A new tick begins the insight's legwork, if it has any.
pub spec fn follows_tick(before: Attempt, after: Attempt, id: Id) -> Bool {
  if not before.reached.has(id) and before.puzzle.legwork_of(id) is not none {
    begins_spell(before, after, id)
  } else {
    after.spells == before.spells
  }
}

// Ticking an insight again keeps its first time.
pub fn Attempt.tick(edit self, id: Id) {
  claim @reached.get(id) == ((old @reached).get(id) else @elapsed)
  claim changes_one_tick(old self, self, id) and follows_tick(old self, self, id)
  claim keeps_request_if_it_can(old self, self)

  if not @reached.has(id) {
    @reached[id] = @elapsed
    if @puzzle.legwork_of(id) is not none { @begin_legwork(insight: id) }
  }

  @drop_lapsed_request()
}

// Unticking an insight ends the spell that its tick began, and no other.
pub spec fn follows_untick(before: Attempt, after: Attempt, id: Id) -> Bool {
  if before.spells.any(it => it.to is none and it.insight == id) {
    ends_spell(before, after)
  } else {
    after.spells == before.spells
  }
}

// Hints that were given stay given, since the team has heard them.
pub fn Attempt.untick(edit self, id: Id) {
  claim not @reached.has(id)
  claim changes_one_tick(old self, self, id) and follows_untick(old self, self, id)
  claim keeps_request_if_it_can(old self, self)

  @reached.retain((other, _) => other != id)
  if @open_spell()?.insight == id { @end_legwork() }
  @drop_lapsed_request()
}
