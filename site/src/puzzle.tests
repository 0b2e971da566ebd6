import ./fixtures { aviary, birds, index, order, phrase }

test "an insight can't build on itself, on a later one or on one that isn't there" {
  var made = aviary()
  made.set_needs(order, [phrase, order, birds, birds, 99])
  expect made.insights[1].needs == [birds]
}

test "removing a link from a chain joins its ends" {
  var made = aviary()
  made.remove_insight(index)
  expect made.insights.map(it => it.name) == ["Birds", "Order", "Phrase"]
  expect made.insights[1].needs.is_empty()
  expect made.insights[2].needs == [birds, order]
}

test "an insight moves, but never above one that it builds on" {
  var made = aviary()
  expect made.move_insight(birds, 1)
  expect not made.move_insight(index, 1)
  expect not made.move_insight(order, 3)
  expect made.insights.map(it => it.name) == ["Order", "Birds", "Index", "Phrase"]
}

test "a saved puzzle is read back, unless it goes in a circle" {
  expect json.try_decode<Puzzle>(json.encode(aviary())) == aviary()
  circle = `{"id":1,"insights":[{"id":1,"needs":[2]},{"id":2,"needs":[1]}]}`
  expect json.try_decode<Puzzle>(circle) is none
}
