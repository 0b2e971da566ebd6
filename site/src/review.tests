import ./fixtures { aviary, birds, index, order, phrase }
import ./puzzle { Id }

fn attempt_with(ticks: [(Id, Seconds)], end: Seconds) -> Attempt {
  var attempt = Attempt(aviary())
  for (id, at) in ticks {
    attempt.work_for(at - attempt.elapsed)
    attempt.tick(id)
  }

  attempt.work_for(end - attempt.elapsed)
  attempt
}

fn stuck_spans(attempt: Attempt) -> List<(Seconds, Seconds)> {
  stretches(attempt).filter(it => it.is_stuck).map(it => (it.from, it.to))
}

test "a team is stuck once all that it could work on is overdue, until something new opens" {
  attempt = attempt_with([(birds, 400), (order, 500), (index, 800), (phrase, 1200)], 2000)
  expect stuck_spans(attempt) == [(360, 500), (740, 800), (1100, 1200)]
  expect split(attempt) == Split { working: 1700, stuck: 300 }
}

test "a hold counts as working" {
  var attempt = attempt_with([], 400)
  attempt.hold()
  attempt.work_for(200)
  expect stuck_spans(attempt) == [(360, 400), (520, 600)]
}

test "skips are listed in order, and end with a skip to the answer" {
  var attempt = attempt_with([(birds, 10), (index, 70)], 100)
  attempt.set_solved(true)
  expect skips(attempt) == [
    Skip { at: 70, insight: "Index", over: ["Order"] },
    Skip { at: 100, insight: none, over: ["Phrase"] },
  ]

  insights = attempt.puzzle.insights
  expect insights.map(it => standing_of(attempt, it)) == [:unaided, :skipped, :ahead, :skipped]
  expect insights.map(it => search_for(attempt, it)) == [(0, 10), (0, 70), none, (70, 100)]
}

test "a search ends at the earliest tick that passed it, even one that was made later" {
  var attempt = attempt_with([(phrase, 50), (index, 60)], 100)
  attempt.backdate(index)
  expect search_for(attempt, attempt.puzzle.insights[0]) == (0, 30)
}
