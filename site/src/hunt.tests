import ./fixtures { aviary, birds, order }
import ./model { Position, Sketch, from_sketches }
import ./sample { sample_hunt }

expect Hunt.from_file(sample_hunt().to_file()) == sample_hunt()

test "a file keeps what builds on what, after insights have been moved" {
  var puzzle = aviary()
  puzzle.set_needs(3, [birds])
  expect puzzle.move_insight(order, 0)
  opened = Hunt.from_file(Hunt { puzzles: [puzzle] }.to_file()).puzzles[0]
  expect opened.labels_of(opened.insights[2].needs) == ["Birds"]
  expect opened.insights[1].hints == puzzle.hints_of(birds)
}

test "a file is refused for a circle, a misspelled field or minutes that can’t be" {
  insight = each(
    `{"name":"A","builds_on":[1]}`,
    `{"name":"A","builds_on":[0]}`,
    `{"name":"A"},{"name":"B","build_on":[1]}`,
    `{"name":"A","hints":[{"text":"Now","after_minutes":0}]}`,
    `{"name":"A","legwork":{"name":"Sums","minutes":1000}}`,
    `{"name":"A","legwork":{"name":"Sums","minutes":1.5}}`,
    `{"name":"A","legwork":{"name":"Sums"}}`,
  )

  expect Hunt.from_file(`{"puzzles":[{"title":"P","insights":[` + insight + "]}]}") fails BadFile {
    ..,
  }
}

test "a blank hint is left out of a test" {
  var puzzle = aviary()
  puzzle.set_hints(birds, [Hint { id: 1, text: " " }, Hint { id: 2, text: "Look up" }])
  tested = Hunt { puzzles: [puzzle] }.puzzles_to_test()[0]
  expect tested.hints_of(birds).map(it => it.text) == ["Look up"]
}

pub type Edit = move(Position, to: Position) | remove(Position) | blank(Position, step: Position)

pub fn edited(sketches: [Sketch], edits: [Edit], id: Id = 1) -> Puzzle {
  var puzzle = from_sketches(id, sketches).0
  for change in edits {
    match change {
      :move(i, to) => _ = puzzle.move_insight(i + 1, to)
      :remove(i) => puzzle.remove_insight(i + 1)
      :blank(i, step) => {
        var hints = puzzle.hints_of(i + 1)
        if step < hints.size { hints[step].text = " " }
        puzzle.set_hints(i + 1, hints)
      }
    }
  }

  puzzle
}

// An insight without its ids, which a file doesn't keep.
data Outline { name: Text, builds_on: List<Text>, hints: List<(Text, Minutes)>, legwork: Legwork? }

fn outline(puzzle: Puzzle) -> List<Outline> {
  puzzle.insights.map(insight => Outline {
    name: insight.name,
    builds_on: puzzle.labels_of(insight.needs),
    hints: insight.hints.map(it => (it.text, it.wait)),
    legwork: insight.legwork,
  })
}

test "an edited hunt reaches a test whole, apart from its blank hints" (
  drafts: [([Sketch; 5], List<Edit>); 2],
) {
  hunt = Hunt { puzzles: drafts.map(it => edited(it.0, it.1)) }
  opened = Hunt.from_file(hunt.to_file())
  var expected = hunt.puzzles.map(outline)
  expect opened.puzzles.map(outline) == expected
  for edit insights in expected {
    for edit insight in insights { insight.hints.retain(it => it.0 != " ") }
  }

  expect opened.puzzles_to_test().map(outline) == expected
}
