import ./fixtures { add, aviary, birds, index, order, phrase }

fn times(pairs: [(Id, Seconds)]) -> Reached { Map.of(pairs, pair => pair) }

fn needed_in(made: Puzzle, reached: [Id]) -> List<Id> {
  needed = still_needed(made, Map.of(reached, id => (id, 0)))
  made.insights.map(it => it.id).filter(id => needed.has(id))
}

test "an insight is within reach from when the last of its prerequisites was reached" {
  insights = aviary().insights
  expect within_reach_since(insights[0], times([])) == 0
  expect within_reach_since(insights[2], times([(birds, 90)])) is none
  expect within_reach_since(insights[2], times([(birds, 90), (order, 40)])) == 90
}

test "a team has no use for what only leads to where it already is" {
  expect needed_in(aviary(), []) == [birds, order, index, phrase]
  expect needed_in(aviary(), [index]) == [phrase]
  expect needed_in(aviary(), [phrase]) == []
}

test "a skipped insight is still needed if another branch builds on it" {
  var made = aviary()
  add(edit made, "Colors", [birds], [2])
  expect needed_in(made, [index]) == [birds, phrase, 5]
}

test "a prerequisite is skipped if it came later or never, but not at the same moment" {
  insight = aviary().insights[2]
  expect skipped_for(insight, times([(birds, 10)])) == []
  expect skipped_for(insight, times([(index, 50), (birds, 50)])) == [order]
  expect skipped_for(insight, times([(index, 50), (birds, 51), (order, 9)])) == [birds]
}
