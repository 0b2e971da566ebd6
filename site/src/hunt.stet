// A hunt, and the file in which an author hands it to a moderator.
import json { Json }
import ./puzzle { Hint, Id, Legwork, Minutes, Puzzle, unused_id, usual_wait }

pub data Hunt is Json { title: Text = "", puzzles: List<Puzzle> = [] }

pub fn Hunt.label(self) -> Text {
  if @title.is_blank() { "Untitled hunt" } else { @title.trim() }
}

pub fn Hunt.add_puzzle(edit self) { @puzzles.push(Puzzle(unused_id(@puzzles.map(it => it.id)))) }

// A hint that the author hasn't written yet is left out of a test, and so is its wait.
pub fn Hunt.puzzles_to_test(self) -> List<Puzzle> {
  var puzzles = copy @puzzles
  for edit puzzle in puzzles {
    for insight in copy puzzle.insights {
      puzzle.set_hints(insight.id, insight.hints.filter(it => not it.text.is_blank()))
    }
  }

  puzzles
}

// The file has no ids, so that it can be written by hand. `builds_on` counts insights from 1.
data HuntEntry is Json { title: Text = "", puzzles: List<PuzzleEntry> }
data PuzzleEntry { title: Text, answer: Text = "", insights: List<InsightEntry> = [] }

data InsightEntry {
  name: Text,
  builds_on: List<Int> = [],
  hints: List<HintEntry> = [],
  legwork: Legwork? = none,
}

data HintEntry { text: Text, after_minutes: Minutes = usual_wait }

// The reason has no full stop, since it ends the sentence that the page puts it in.
pub data BadFile { reason: Text }

pub fn Hunt.to_file(self) -> Text {
  json.pretty(json.encode(HuntEntry { title: @title, puzzles: @puzzles.map(entry_for) }))
}

fn entry_for(puzzle: Puzzle) -> PuzzleEntry {
  insights = puzzle.insights.map(insight => InsightEntry {
    name: insight.name,
    builds_on: insight.needs.filter_map(need => puzzle.number_of(need)),
    hints: insight.hints.map(it => HintEntry { text: it.text, after_minutes: it.wait }),
    legwork: insight.legwork,
  })

  PuzzleEntry { title: puzzle.title, answer: puzzle.answer, insights }
}

pub fn Hunt.from_file(text: Str) -> Hunt {
  entry = json.decode_strict<HuntEntry>(text) catch e { fail BadFile { reason: explain(e) } }
  var puzzles = List<Puzzle>()
  for i, puzzle in entry.puzzles { puzzles.push(puzzle_from(puzzle, i + 1)) }
  Hunt { title: entry.title, puzzles }
}

fn explain(error: json.Error) -> Text {
  said = "{error.reason}".replace("Did you mean", "Perhaps you meant")
  reason = said.strip_suffix(".") else said.strip_suffix("?") else said
  if error.path.is_empty() { return reason }
  "{error.path.split('.').list().map(in_words).join(", ")}: {reason}"
}

// One step of a path such as puzzles[0].title, counted as people count.
fn in_words(step: Str) -> Text {
  (field, some(rest)) = step.cut('[') else return "“{step}”"
  number = rest.strip_suffix("]")?.to_int()?.checked_add(1) else return "“{step}”"
  match field {
    "puzzles" => "puzzle {number}"
    "insights" => "insight {number}"
    "hints" => "hint {number}"
    else => "item {number} of “{field}”"
  }
}

// A new puzzle's insights get the ids 1, 2, 3 and so on, which are their numbers in the file.
fn puzzle_from(entry: PuzzleEntry, puzzle_id: Id) -> Puzzle {
  var puzzle = Puzzle(puzzle_id)
  (puzzle.title, puzzle.answer) = (entry.title, entry.answer)
  for insight in entry.insights {
    id = puzzle.add_insight(insight.name)
    if not insight.builds_on.all(number => 1 <= number < id) {
      fail BadFile { reason: "“{insight.name}” can only build on insights that come before it" }
    }

    var hints = List<Hint>()
    for i, hint in insight.hints {
      hints.push(Hint { id: i + 1, text: hint.text, wait: hint.after_minutes })
    }

    puzzle.set_needs(id, insight.builds_on)
    puzzle.set_hints(id, hints)
    puzzle.set_legwork(id, insight.legwork)
  }

  puzzle
}
