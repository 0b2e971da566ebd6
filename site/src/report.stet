// The figures and sentences of a report.
import fields
import ./attempt { Attempt }
import ./diary
import ./playtest { Playtest }
import ./progress { Seconds }
import ./review { Skip }
import ./wording { clock, listed }

pub data Totals {
  solved: Int,
  working: Seconds,
  legwork: Seconds,
  stuck: Seconds,
  hints: Int,
  asked_for: Int,
  skips: Int,
}

fn count_asked_for(attempt: Attempt) -> Int { attempt.given.count(it => it.was_asked_for) }

pub fn totals(playtest: Playtest) -> Totals {
  splits = playtest.attempts.map(it => review.split(it))
  Totals {
    solved: playtest.attempts.count(it => it.is_solved),
    working: splits.sum(it => it.working),
    legwork: splits.sum(it => it.legwork),
    stuck: splits.sum(it => it.stuck),
    hints: playtest.attempts.sum(it => it.given.size),
    asked_for: playtest.attempts.sum(count_asked_for),
    skips: playtest.attempts.sum(it => review.skips(it).size),
  }
}

// The two shares add up to 100 however they're rounded, unless there's no time at all.
pub fn Totals.percents(self) -> (Int, Int) {
  whole = @working + @stuck
  if whole == 0 { return (0, 0) }
  stuck = (@stuck * 100 + whole / 2) / whole
  (100 - stuck, stuck)
}

pub fn was_tried(attempt: Attempt) -> Bool {
  attempt.elapsed > 0
    or attempt.is_solved
    or attempt.reached.size > 0
    or attempt.given.size > 0
    or attempt.notes.size > 0
}

pub fn of_which(legwork: Seconds) -> Text { "of which {clock(legwork)} is legwork" }

pub fn of_which_asked_for(hints: Int) -> Text {
  "of which {hints.with_noun("was", "were")} asked for"
}

pub fn verdict(attempt: Attempt) -> Text {
  split = review.split(attempt)
  outcome = if attempt.is_solved { "Solved in" } else { "Unsolved after" }
  var hints = attempt.given.size.with_noun("hint", "hints")
  asked_for = count_asked_for(attempt)
  if asked_for > 0 { hints += ", {of_which_asked_for(asked_for)}" }
  var working = "{clock(split.working)} working"
  if split.legwork > 0 { working += ", {of_which(split.legwork)}" }
  "{outcome} {clock(attempt.elapsed)} · {working} · {clock(split.stuck)} stuck · {hints}"
}

pub fn describe_skip(skip: Skip) -> Text {
  leap: Text = if skip.insight is some(name) { "reached “{name}”" } else { "solved it" }
  "At {clock(skip.at)} they {leap} without {listed(skip.over.map(name => "“{name}”"))}."
}

// The report as a message that can be pasted to the author.
pub fn as_text(playtest: Playtest) -> Text {
  var lines: List<Text> = ["{playtest.booking.hunt}, tested by {playtest.booking.team}"]
  for attempt in playtest.attempts {
    lines.push("\n{attempt.puzzle.label()}")
    lines.push(if was_tried(attempt) { verdict(attempt) } else { "Not tried" })
    lines.append(review.skips(attempt).map(describe_skip))
    lines.append(diary.entries(attempt).map(it => "- {clock(it.at)} {it.text}"))
  }

  lines.join("\n")
}

pub data InsightRow {
  id: Text,
  insight: Text,
  puzzle: Text,
  outcome: Text,
  searched: Seconds?,
  hints: Int,
  hints_written: Int,
}

pub InsightRow is fields.Fields

pub fn insight_rows(playtest: Playtest) -> List<InsightRow> {
  playtest.attempts.filter(was_tried).flat_map(attempt => {
    attempt.puzzle.insights.map(insight => InsightRow {
      id: "{attempt.puzzle.id}/{insight.id}",
      insight: insight.label(),
      puzzle: attempt.puzzle.label(),
      outcome: review.standing_of(attempt, insight).label,
      searched: review.search_for(attempt, insight).map(((from, to)) => attempt.waited(from, to)),
      hints: attempt.hints_given(insight.id),
      hints_written: insight.hints.size,
    })
  })
}
