// All that happened on a puzzle, in order.
import ./attempt { Attempt }
import ./progress { Seconds }

pub type Kind = hint | insight | hold | note | solved

pub data Entry { at: Seconds, kind: Kind, text: Text }

pub fn entries(attempt: Attempt) -> List<Entry> {
  var found = List<Entry>()
  for given in attempt.given {
    hints = attempt.puzzle.hints_of(given.insight)
    hint = hints.get(given.step) else continue
    found.push(Entry { at: given.at, kind: :hint, text: "Hint: “{hint.text}”" })
  }

  for at in attempt.holds {
    found.push(Entry { at, kind: :hold, text: "Held a hint, since they were close" })
  }

  for insight in attempt.puzzle.insights {
    at = attempt.reached.get(insight.id) else continue
    found.push(Entry { at, kind: :insight, text: "Reached: {insight.label()}" })
  }

  for note in attempt.notes {
    found.push(Entry { at: note.at, kind: :note, text: "Note: {note.text}" })
  }

  if attempt.is_solved {
    found.push(Entry { at: attempt.elapsed, kind: :solved, text: "Solved" })
  }

  found.sorted_by(it => it.at)
}
