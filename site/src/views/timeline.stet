// An attempt drawn along its puzzle's clock, with a lane for the team and one for each insight.
import ../attempt { Attempt, minute }
import ../progress { Seconds }
import ../puzzle { Insight }
import ../review
import ../wording { clock }

const most_gaps = 6

// How far along the timeline this is, as a percentage.
fn along(attempt: Attempt, time: Seconds) -> F64 {
  F64(time * 10_000 / max(attempt.elapsed, 1)) / 100.0
}

fn marks(length: Seconds) -> List<Seconds> {
  least = length.ceil_div(most_gaps * minute)
  minutes = [1, 2, 5, 10, 15, 30].first_where(it => it >= least) else (least.ceil_div(60) * 60)
  List.filled_by(length / (minutes * minute) + 1, i => i * minutes * minute)
}

expect marks(0) == [0] and marks(500) == [0, 120, 240, 360, 480]
expect marks(7 * 3600) == [0, 7200, 14_400, 21_600]

pub view Timeline(attempt: Attempt) {
  <div
    class="timeline"
    role="img"
    aria-label="A timeline of {attempt.puzzle.label()}. The table of insights has its figures."
  >
    <b class="name">"The team"</b>
    <div class="lane">
      for stretch in review.stretches(attempt) {
        mood = if stretch.is_stuck { "Stuck" } else { "Working" }
        <span
          class="stretch"
          class.is-stuck={stretch.is_stuck}
          style.left="{along(attempt, stretch.from)}%"
          style.width="{along(attempt, stretch.length())}%"
          data-tip="{mood} from {clock(stretch.from)} to {clock(stretch.to)}"
        ></span>
      }
    </div>
    for insight in attempt.puzzle.insights { <Lane attempt={attempt} insight={insight}/> }
    <div class="axis">
      for mark in marks(attempt.elapsed) {
        <small style.left="{along(attempt, mark)}%">{clock(mark)}</small>
      }
    </div>
  </div>
}

view Lane(attempt: Attempt, insight: Insight) {
  live standing = review.standing_of(attempt, insight)

  <span class="name">{insight.label()} <small>{@standing.label}</small></span>
  <div class="lane is-{@standing.name}">
    if review.search_for(attempt, insight) is some((from, to)) {
      <span
        class="search"
        style.left="{along(attempt, from)}%"
        style.width="{along(attempt, to - from)}%"
        data-tip="Within reach from {clock(from)} to {clock(to)}"
      ></span>
    }
    for hint in attempt.given.filter(it => it.insight == insight.id) key hint.step {
      <span
        class="hint-mark"
        style.left="{along(attempt, hint.at)}%"
        data-tip="Hint {hint.step + 1} at {clock(hint.at)}"
      >
        "{hint.step + 1}"
      </span>
    }
    if attempt.reached.get(insight.id) is some(at) {
      <span
        class="reach-mark"
        style.left="{along(attempt, at)}%"
        data-tip="Reached at {clock(at)}"
      ></span>
    }
  </div>
}

pub view Legend() {
  <ul class="legend">
    <li><span class="stretch"></span>"Working"</li>
    <li><span class="stretch is-stuck"></span>"Stuck"</li>
    <li><span class="search"></span>"Within reach"</li>
    <li><span class="hint-mark">"1"</span>"Hint"</li>
    <li><span class="reach-mark"></span>"Reached"</li>
    <li class="is-ahead"><span class="reach-mark"></span>"Reached early"</li>
    <li class="is-skipped"><span class="search"></span>"Skipped"</li>
  </ul>
}
