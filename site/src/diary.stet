// All that happened on a puzzle, in order.
import ./attempt { Attempt, GivenHint, minute }
import ./progress { Seconds }
import ./spells { Spell }
import ./wording { clock }

pub type Kind = hint | insight | hold | legwork | note | solved

pub data Entry { at: Seconds, kind: Kind, text: Text }

pub fn asked_mark(hint: GivenHint) -> Str {
  if hint.was_asked_for { ", asked for" } else { "" }
}

pub fn entries(attempt: Attempt) -> List<Entry> {
  var found = List<Entry>()
  for given in attempt.given {
    hints = attempt.puzzle.hints_of(given.insight)
    hint = hints.get(given.step) else continue
    found.push(Entry { at: given.at, kind: :hint, text: "Hint{asked_mark(given)}: “{hint.text}”" })
  }

  for at in attempt.holds {
    found.push(Entry { at, kind: :hold, text: "Held a hint, since they were close" })
  }

  for insight in attempt.puzzle.insights {
    at = attempt.reached.get(insight.id) else continue
    found.push(Entry { at, kind: :insight, text: "Reached: {insight.label()}" })
  }

  for spell in attempt.lasting_spells() {
    found.push(Entry { at: spell.from, kind: :legwork, text: describe(attempt, spell) })
  }

  for note in attempt.notes {
    found.push(Entry { at: note.at, kind: :note, text: "Note: {note.text}" })
  }

  if attempt.is_solved {
    found.push(Entry { at: attempt.elapsed, kind: :solved, text: "Solved" })
  }

  found.sorted_by(it => it.at)
}

fn describe(attempt: Attempt, spell: Spell) -> Text {
  var lasting = "lasting {clock(spell.length_at(attempt.elapsed))}"
  if spell.to is none { lasting += " so far" }
  legwork = attempt.legwork_in(spell) else return "Legwork, {lasting}"
  name: Text = if legwork.name.is_blank() { "" } else { ": {legwork.name.trim()}" }
  "Legwork{name}, {lasting} against {clock(legwork.minutes * minute)} expected"
}
