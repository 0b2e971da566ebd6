import ./puzzle { Hint, Id, Minutes, Puzzle }

pub const birds = 1
pub const order = 2
pub const index = 3
pub const phrase = 4

// Index builds on Birds and Order, and Phrase builds on Index. Their hints wait for 3 and 2
// minutes, 6 minutes, and 4 and 1 minutes. Phrase has none.
pub fn aviary() -> Puzzle {
  var made = Puzzle(1)
  (made.title, made.answer) = ("Aviary", "NEST EGG")
  add(edit made, "Birds", [], [3, 2])
  add(edit made, "Order", [], [6])
  add(edit made, "Index", [birds, order], [4, 1])
  add(edit made, "Phrase", [index], [])
  made
}

pub fn add(edit made: Puzzle, name: Str, needs: [Id], waits: [Minutes]) {
  id = made.add_insight(name)
  made.set_needs(id, needs)
  var hints = List<Hint>()
  for i, wait in waits {
    hints.push(Hint { id: i + 1, text: "{name} hint {i + 1}", wait })
  }

  made.set_hints(id, hints)
}
