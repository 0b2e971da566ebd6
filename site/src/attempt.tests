import ./fixtures { aviary, birds, index, order, phrase }

// The next hint's insight, its step and when it's due.
fn next(attempt: Attempt) -> (Id, Int, Seconds)? {
  attempt.next_hint().map(it => (it.insight.id, Int(it.step), it.due))
}

test "a hint is offered when its wait is over, and not a second sooner" {
  var attempt = Attempt(aviary())
  attempt.work_for(179)
  attempt.give(birds, 0)
  expect attempt.offer() is none and attempt.given.is_empty()
  attempt.work_for(1)
  expect attempt.offer()?.insight.name == "Birds"
}

test "a later hint is timed from when the one before it was given, not offered" {
  var attempt = Attempt(aviary())
  attempt.work_for(200)
  attempt.give(birds, 0)
  expect next(attempt) == (birds, 1, 320)
}

test "a first hint is timed from the last prerequisite" {
  var attempt = Attempt(aviary())
  attempt.work_for(50)
  attempt.tick(birds)
  expect next(attempt) == (order, 0, 360)
  attempt.work_for(950)
  attempt.tick(order)
  expect next(attempt) == (index, 0, 1240)
}

test "of two hints that are due, the second waits for a breather" {
  var attempt = Attempt(aviary())
  attempt.work_for(400)
  attempt.give(order, 0)
  attempt.give(birds, 0)
  attempt.give(birds, 0)
  expect attempt.given == [GivenHint { insight: birds, step: 0, at: 400 }]
  expect next(attempt) == (order, 0, 460)
}

test "a hold puts off a hint that's due by two minutes" {
  var attempt = Attempt(aviary())
  attempt.work_for(170)
  attempt.hold()
  expect next(attempt) == (birds, 0, 180)
  attempt.work_for(20)
  attempt.hold()
  expect next(attempt) == (birds, 0, 310)
}

test "unticking an insight doesn't bring back a hint that was given" {
  var attempt = Attempt(aviary())
  attempt.work_for(180)
  attempt.give(birds, 0)
  attempt.tick(birds)
  attempt.untick(birds)
  expect next(attempt) == (birds, 1, 300)
}

test "unticking an insight leaves the others ticked, and ticking again keeps the first time" {
  var attempt = Attempt(aviary())
  for id in [birds, order, index, birds] {
    attempt.work_for(10)
    attempt.tick(id)
  }

  attempt.untick(order)
  expect [birds, order, index].map(id => attempt.reached.get(id) else -1) == [10, -1, 30]
}

test "a tick moves back 30 seconds at a time, and stops where the clock began" {
  var attempt = Attempt(aviary())
  attempt.work_for(70)
  attempt.tick(birds)
  attempt.backdate(order)
  for at in [40, 10, 0, 0] {
    attempt.backdate(birds)
    expect attempt.reached.get(birds) == at and attempt.reached.size == 1
  }
}

test "a team that skips ahead is helped from where it is" {
  var attempt = Attempt(aviary())
  attempt.tick(index)
  expect next(attempt) is none
}

test "a saved attempt is refused if it has a hint twice" {
  var attempt = Attempt(aviary())
  for step in 0..2 {
    attempt.work_for(180)
    attempt.give(birds, step)
  }

  saved = json.encode(attempt)
  expect json.try_decode<Attempt>(saved) == attempt
  expect json.try_decode<Attempt>(saved.replace(`"step":1`, `"step":0`)) is none
}

test "a wait that begins during a spell runs from its end" {
  var attempt = Attempt(aviary())
  attempt.begin_legwork()
  for id in [birds, order] {
    attempt.work_for(500)
    attempt.tick(id)
  }

  attempt.work_for(100)
  expect next(attempt) is none
  attempt.end_legwork()
  expect next(attempt) == (index, 0, 1340)
}

test "a saved attempt is refused if its spells couldn't have happened" {
  var attempt = Attempt(aviary())
  attempt.work_for(180)
  attempt.give(birds, 0)
  attempt.work_for(120)
  attempt.set_solved(true)
  saved = json.encode(attempt)
  good = `[{"from":10,"to":180},{"from":180,"to":300}]`
  spells = each(
    good,
    `[{"from":10,"to":50},{"from":49,"to":60}]`,
    `[{"from":50,"to":10}]`,
    `[{"from":-1,"to":10}]`,
    `[{"from":179,"to":181}]`,
    `[{"from":200,"to":301}]`,
    `[{"from":200}]`,
  )

  opened = json.try_decode<Attempt>(saved.replace(`"spells":[]`, `"spells":` + spells))
  expect opened?.spells.size == if spells == good { some(2) } else { none }
}

test "unticking an insight ends only the spell that it began" {
  var puzzle = aviary()
  for id in [birds, order] {
    puzzle.set_legwork(id, Legwork { name: "Count", minutes: 2 })
  }

  var attempt = Attempt(puzzle)
  for id in [birds, order] { attempt.tick(id) }
  attempt.untick(order)
  expect attempt.spells == [Spell { from: 0, insight: birds }]
  attempt.end_legwork()
  attempt.tick(birds)
  expect attempt.open_spell() is none
  attempt.begin_legwork()
  attempt.untick(birds)
  expect attempt.open_spell() == Spell { from: 0 }
}

// The insight and the step of the hint that's on offer.
fn offered(attempt: Attempt) -> (Id, Int)? {
  attempt.offer().map(it => (it.insight.id, Int(it.step)))
}

test "hints that are asked for come at once and in order, until they run out" {
  var attempt = Attempt(aviary())
  for step in [0, 1] {
    attempt.ask(birds)
    expect offered(attempt) == (birds, step)
    attempt.give(birds, step)
    expect offered(attempt) is none
  }

  attempt.ask(birds)
  expect attempt.request is none and next(attempt) == (order, 0, 360)
  expect attempt.given.map(it => it.was_asked_for) == [true, true]
}

test "a request takes the place of a hint that's due, which can't then be given or held" {
  var attempt = Attempt(aviary())
  attempt.work_for(200)
  before = copy attempt
  attempt.ask(order)
  attempt.give(birds, 0)
  attempt.hold()
  attempt.never_mind(birds)
  expect offered(attempt) == (order, 0)
  attempt.never_mind(order)
  expect attempt == before
}

test "they can't ask about what's reached, out of reach, skipped, without hints or solved" {
  var attempt = Attempt(aviary())
  expect attempt.askable().map(it => it.id) == [birds, order]
  attempt.tick(birds)
  attempt.ask(order)
  for id in [birds, index, 99] { attempt.ask(id) }
  expect offered(attempt) == (order, 0)
  if each(true, false) { attempt.tick(index) } else { attempt.set_solved(true) }
  expect attempt.askable().is_empty() and offered(attempt) is none
}

test "a request that a tick, an untick or a solve has ended doesn't come back" {
  var attempt = Attempt(aviary())
  for id in [birds, order] { attempt.tick(id) }
  attempt.ask(index)
  match each("reached", "skipped", "out of reach", "solved") {
    "reached" => attempt.tick(index)
    "skipped" => attempt.tick(phrase)
    "out of reach" => attempt.untick(order)
    else => attempt.set_solved(true)
  }

  expect offered(attempt) is none
  for id in [index, phrase] { attempt.untick(id) }
  attempt.tick(order)
  attempt.set_solved(false)
  expect offered(attempt) is none and next(attempt) == (index, 0, 240)
}

test "a request outlasts another insight's tick, and waits for legwork to end" {
  var attempt = Attempt(aviary())
  is_asked_first = each(true, false)
  if is_asked_first { attempt.ask(order) }
  attempt.begin_legwork()
  if not is_asked_first { attempt.ask(order) }
  attempt.tick(birds)
  attempt.give(order, 0)
  expect offered(attempt) is none and attempt.given.is_empty()
  attempt.end_legwork()
  expect offered(attempt) == (order, 0)
}

test "a saved request that couldn't have been made unseals nothing" {
  saved = json.encode(Attempt(aviary())).replace(`"spells":[]`, `"spells":[],"request":3`)
  attempt = json.try_decode<Attempt>(saved) else panic("the rest of it is sound")
  expect attempt.request == index and offered(attempt) is none
}
