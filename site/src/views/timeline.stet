// An attempt drawn along its puzzle's clock, with a lane for the team and one for each insight.
import ../attempt { Attempt, GivenHint, minute }
import ../diary { asked_mark }
import ../progress { Seconds }
import ../puzzle { Insight }
import ../review { Stretch }
import ../spells { Spell }
import ../wording { clock }

const most_gaps = 6

// How far along the timeline this is, as a percentage.
fn along(attempt: Attempt, time: Seconds) -> F64 {
  F64(time * 10_000 / max(attempt.elapsed, 1)) / 100.0
}

fn marks(length: Seconds) -> List<Seconds> {
  least = length.ceil_div(most_gaps * minute)
  minutes = [1, 2, 5, 10, 15, 30].first_where(it => it >= least) else (least.ceil_div(60) * 60)
  List.filled_by(length / (minutes * minute) + 1, i => i * minutes * minute)
}

expect marks(0) == [0] and marks(500) == [0, 120, 240, 360, 480]
expect marks(7 * 3600) == [0, 7200, 14_400, 21_600]

fn stretch_tip(stretch: Stretch) -> Text {
  mood = if stretch.is_stuck { "Stuck" } else { "Working" }
  "{mood} from {clock(stretch.from)} to {clock(stretch.to)}"
}

fn spell_tip(attempt: Attempt, spell: Spell) -> Text {
  "Legwork from {clock(spell.from)} to {clock(spell.to else attempt.elapsed)}"
}

fn search_tip(attempt: Attempt, from: Seconds, to: Seconds) -> Text {
  tip = "Within reach from {clock(from)} to {clock(to)}"
  legwork = to - from - attempt.waited(from, to)
  if legwork == 0 { tip } else { "{tip}, less {clock(legwork)} of legwork" }
}

fn hint_tip(hint: GivenHint) -> Text {
  "Hint {hint.step + 1} at {clock(hint.at)}{asked_mark(hint)}"
}

fn reach_tip(at: Seconds) -> Text { "Reached at {clock(at)}" }

pub view Timeline(attempt: Attempt) {
  <div
    class="timeline"
    role="img"
    aria-label="A timeline of {attempt.puzzle.label()}. It’s given in words below."
  >
    <b class="name">"The team"</b>
    <div class="lane">
      for stretch in review.stretches(attempt) {
        <span
          class="stretch"
          class.is-stuck={stretch.is_stuck}
          style.left="{along(attempt, stretch.from)}%"
          style.width="{along(attempt, stretch.length())}%"
          data-tip={stretch_tip(stretch)}
        ></span>
      }
      for spell in attempt.lasting_spells() key spell.from {
        <span
          class="spell"
          style.left="{along(attempt, spell.from)}%"
          style.width="{along(attempt, spell.length_at(attempt.elapsed))}%"
          data-tip={spell_tip(attempt, spell)}
        ></span>
      }
    </div>
    for insight in attempt.puzzle.insights { <Lane attempt={attempt} insight={insight}/> }
    <div class="axis">
      for mark in marks(attempt.elapsed) {
        <small style.left="{along(attempt, mark)}%">{clock(mark)}</small>
      }
    </div>
  </div>
}

view Lane(attempt: Attempt, insight: Insight) {
  live standing = review.standing_of(attempt, insight)

  <span class="name">{insight.label()} <small>{@standing.label}</small></span>
  <div class="lane is-{@standing.name}">
    if review.search_for(attempt, insight) is some((from, to)) {
      <span
        class="search"
        style.left="{along(attempt, from)}%"
        style.width="{along(attempt, to - from)}%"
        data-tip={search_tip(attempt, from, to)}
      ></span>
    }
    for hint in attempt.given.filter(it => it.insight == insight.id) key hint.step {
      <span class="hint-mark" style.left="{along(attempt, hint.at)}%" data-tip={hint_tip(hint)}>
        "{hint.step + 1}"
      </span>
    }
    if attempt.reached.get(insight.id) is some(at) {
      <span class="reach-mark" style.left="{along(attempt, at)}%" data-tip={reach_tip(at)}></span>
    }
  </div>
}

// A tooltip needs a pointer, so this has them all as text.
pub view TimelineInWords(attempt: Attempt) {
  <ul class="in-words">
    <LaneInWords name="The team" tips={team_tips(attempt)}/>
    for insight in attempt.puzzle.insights {
      <LaneInWords name={insight.label()} tips={tips_for(attempt, insight)}/>
    }
  </ul>
}

view LaneInWords(name: Str, tips: [Text]) {
  if not tips.is_empty() { <li><b>"{name}: "</b>{tips.join(" · ")}</li> }
}

fn team_tips(attempt: Attempt) -> List<Text> {
  stretches = review.stretches(attempt).map(it => (it.from, stretch_tip(it)))
  spells = attempt.lasting_spells().map(it => (it.from, spell_tip(attempt, it)))
  (stretches + spells).sorted_by(it => it.0).map(it => it.1)
}

fn tips_for(attempt: Attempt, insight: Insight) -> List<Text> {
  var tips = List<Text>()
  if review.search_for(attempt, insight) is some((from, to)) {
    tips.push(search_tip(attempt, from, to))
  }

  tips.append(attempt.given.filter(it => it.insight == insight.id).map(hint_tip))
  if attempt.reached.get(insight.id) is some(at) { tips.push(reach_tip(at)) }
  tips
}

pub view Legend(has_legwork: Bool) {
  <ul class="legend">
    <li><span class="stretch"></span>"Working"</li>
    if has_legwork { <li><span class="spell"></span>"Legwork"</li> }
    <li><span class="stretch is-stuck"></span>"Stuck"</li>
    <li><span class="search"></span>"Within reach"</li>
    <li><span class="hint-mark">"1"</span>"Hint"</li>
    <li><span class="reach-mark"></span>"Reached"</li>
    <li class="is-ahead"><span class="reach-mark"></span>"Reached early"</li>
    <li class="is-skipped"><span class="search"></span>"Skipped"</li>
  </ul>
}
