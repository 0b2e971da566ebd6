// Beginning and ending a spell of legwork, and the reminder that it's still open.
part of attempt

// The minutes that a spell is expected to take if the moderator began it.
const usual_legwork = 10

pub spec fn is_in_legwork(attempt: Attempt) -> Bool { attempt.spells.any(it => it.to is none) }

pub fn Attempt.open_spell(self) -> Spell? {
  claim (result is not none) == is_in_legwork(self)

  latest = try @spells.last()
  if latest.to is none { latest } else { none }
}

// A spell begins now, unless one is open or the puzzle is solved.
pub spec fn begins_spell(before: Attempt, after: Attempt, insight: Id?) -> Bool {
  if before.is_solved or is_in_legwork(before) {
    after.spells == before.spells
  } else {
    after.spells == before.spells + [Spell { from: before.elapsed, insight }]
  }
}

pub fn Attempt.begin_legwork(edit self, insight: Id? = none) {
  claim begins_spell(old self, self, insight)

  if not @is_solved and @open_spell() is none { @spells.push(Spell { from: @elapsed, insight }) }
}

// Any spell that was open ends now, and the others stay as they were.
pub spec fn ends_spell(before: Attempt, after: Attempt) -> Bool {
  after.spells.size == before.spells.size and every i, spell in before.spells {
    after.spells[i] == Spell { ..spell, to: spell.to else before.elapsed }
  }
}

pub fn Attempt.end_legwork(edit self) {
  claim ends_spell(old self, self)

  if @open_spell() is not none { @spells[@spells.size - 1].to = @elapsed }
}

// It's none for a spell that the moderator began.
pub fn Attempt.legwork_in(self, spell: Spell) -> Legwork? { @puzzle.legwork_of(try spell.insight) }

// When the open spell has lasted as long as it was expected to.
pub fn Attempt.reminder_due(self) -> Seconds? {
  spell = try @open_spell()
  spell.from + (@legwork_in(spell)?.minutes else usual_legwork) * minute
}

pub fn Attempt.needs_reminder(self) -> Bool {
  claim result == @spells.any(it => {
    it.to is none and @elapsed - it.from >= 60 * (@legwork_in(it)?.minutes else 10)
  })

  @reminder_due() is some(due) and due <= @elapsed
}

// The spells that a report tells of.
pub fn Attempt.lasting_spells(self) -> List<Spell> {
  @spells.filter(it => it.length_at(@elapsed) > 0)
}
