import ./fixtures { aviary, birds, order }
import ./sample { sample_hunt }

expect Hunt.from_file(sample_hunt().to_file()) == sample_hunt()

test "a file keeps what builds on what, after insights have been moved" {
  var puzzle = aviary()
  puzzle.set_needs(3, [birds])
  expect puzzle.move_insight(order, 0)
  opened = Hunt.from_file(Hunt { puzzles: [puzzle] }.to_file()).puzzles[0]
  expect opened.labels_of(opened.insights[2].needs) == ["Birds"]
  expect opened.insights[1].hints == puzzle.hints_of(birds)
}

test "a file is refused for a circle, a misspelled field or a wait of no time" {
  insight = each(
    `{"name":"A","builds_on":[1]}`,
    `{"name":"A","builds_on":[0]}`,
    `{"name":"A"},{"name":"B","build_on":[1]}`,
    `{"name":"A","hints":[{"text":"Now","after_minutes":0}]}`,
  )

  expect Hunt.from_file(`{"puzzles":[{"title":"P","insights":[` + insight + "]}]}") fails BadFile {
    ..,
  }
}

test "a blank hint is left out of a test" {
  var puzzle = aviary()
  puzzle.set_hints(birds, [Hint { id: 1, text: " " }, Hint { id: 2, text: "Look up" }])
  tested = Hunt { puzzles: [puzzle] }.puzzles_to_test()[0]
  expect tested.hints_of(birds).map(it => it.text) == ["Look up"]
}
