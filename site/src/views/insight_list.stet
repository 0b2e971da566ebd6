// The checklist of a puzzle's insights, with an arc from each to those that build on it.
import icons { Icon }
import ../attempt { Attempt, backdate_step }
import ../desk
import ../progress { skipped_for, within_reach_since }
import ../puzzle { Id, Insight }
import ../review { standing_of }
import ../wording { clock, listed }
import ./panel { panel_id }

pub view InsightList(attempt: Attempt) {
  live insights = attempt.puzzle.insights
  live reached_count = @insights.count(it => attempt.reached.has(it.id))
  live askable = attempt.askable().map(it => it.id)

  <section class="leaf" aria-label="Insights">
    <div class="row">
      <h2>"What have you overheard?"</h2>
      <span class="end muted tally">"{@reached_count} of {@insights.size} reached"</span>
    </div>
    if @insights.is_empty() {
      <p class="muted">"The author listed no insights for this puzzle, so it’s only timed."</p>
    } else {
      <div class="map">
        <div class="links"><Links attempt={attempt}/></div>
        <ol>
          for i, insight in @insights {
            <Row
              attempt={attempt}
              insight={insight}
              number={i + 1}
              can_ask={@askable.has(insight.id)}
            />
          }
        </ol>
      </div>
    }
  </section>
}

// The rows are all the same height, which is 10 in this drawing. A longer arc swings wider.
view Links(attempt: Attempt) {
  live insights = attempt.puzzle.insights

  <svg viewBox="0 0 100 {@insights.size * 10}" preserveAspectRatio="none" aria-hidden="true">
    for row, insight in @insights {
      for above, need in @insights[..row] if insight.needs.has(need.id) {
        (top, bottom, swing) = (above * 10 + 5, row * 10 + 5, 180 / (row - above + 1) - 35)
        <path
          class.is-met={attempt.reached.has(need.id)}
          d="M100 {top} C{swing} {top} {swing} {bottom} 100 {bottom}"
        />
      }
    }
  </svg>
}

view Row(attempt: Attempt, insight: Insight, number: Int, can_ask: Bool) {
  live is_reached = attempt.reached.has(insight.id)
  live given = attempt.hints_given(insight.id)

  <li class="insight is-{standing_of(attempt, insight).name}" class.is-reached={@is_reached}>
    <label>
      <input
        type="checkbox"
        aria-label={insight.label()}
        checked={@is_reached}
        on.change={desk.record(if checked { :tick(insight.id) } else { :untick(insight.id) })}
      />
      <span class="node" aria-hidden="true">
        if @is_reached { <Icon name={icons.check}/> } else { "{number}" }
      </span>
      <span class="words">
        <b>{insight.label()}</b>
        <small class="standing">{describe(attempt, insight)}</small>
      </span>
    </label>
    if attempt.room_to_backdate(insight) > 0 {
      <button
        class="ghost small"
        aria-label="Earlier: {insight.label()}"
        data-tip="They had it up to {backdate_step} seconds earlier"
        on.click={desk.record(:backdate(insight.id))}
      >
        <Icon name={icons.history}/><span class="wide-only">"Earlier"</span>
      </button>
    }
    if can_ask {
      <AskButton insight={insight} is_asked={attempt.request == insight.id}/>
    }
    <span class="bulbs" role="img" aria-label="{@given} of {insight.hints.size} hints given">
      for step in 0..insight.hints.size {
        <span class.is-given={step < @given}><Icon name={icons.lightbulb}/></span>
      }
    </span>
  </li>
}

view AskButton(insight: Insight, is_asked: Bool) {
  fn ask() {
    if not is_asked { desk.record(:ask(insight.id)) }

    // On a phone, the hint may be far above its insight.
    Window.scroll_into_view(panel_id)
  }

  <button
    class="ask"
    aria-label="They asked: {insight.label()}"
    aria-pressed={is_asked}
    on.click={ask()}
  >
    "They asked"
  </button>
}

fn describe(attempt: Attempt, insight: Insight) -> Text {
  if attempt.reached.get(insight.id) is some(at) {
    skipped = skipped_for(insight, attempt.reached)
    if skipped.is_empty() { return "Reached at {clock(at)}" }
    return "Reached at {clock(at)}, ahead of {numbers(attempt, skipped)}"
  }

  if standing_of(attempt, insight) == :skipped { return "Skipped, so it needs no hints" }
  if within_reach_since(insight, attempt.reached) is some(since) {
    return "Within reach for {clock(attempt.waited(since, attempt.elapsed))}"
  }

  "Waiting for {numbers(attempt, insight.needs.filter(need => not attempt.reached.has(need)))}"
}

fn numbers(attempt: Attempt, ids: [Id]) -> Text {
  noun = if ids.size == 1 { "insight" } else { "insights" }
  "{noun} {listed(ids.filter_map(id => attempt.puzzle.number_of(id)).sorted().map(it => "{it}"))}"
}
