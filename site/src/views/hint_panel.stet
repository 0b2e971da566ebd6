// The countdown, and the hint that it unseals.
import icons { Icon }
import ../attempt { Attempt, Countdown, Offer, backdate_step, hold_length, minute }
import ../desk
import ../playtest { Playtest }
import ../progress { Seconds }
import ../puzzle { Id, Insight }
import ../review
import ../spells { Edge, Spell }
import ../wording { clock, hint_number }

pub const panel_id = "hint-panel"

const reminder = "Still doing legwork?"

table Mood  | label: Str {
  unstarted | "Not started"
  working   | "Working"
  legwork   | "Legwork"
  stuck     | "Stuck"
  paused    | "Clock stopped"
  solved    | "Solved"
}

fn mood_of(playtest: Playtest) -> Mood {
  attempt = playtest.attempt()
  if attempt.is_solved { return :solved }
  if not playtest.is_running {
    return if attempt.elapsed == 0 { :unstarted } else { :paused }
  }

  if attempt.open_spell() is not none { return :legwork }
  if review.is_stuck_at(attempt, attempt.elapsed) { :stuck } else { :working }
}

// The browser's tab shows the countdown, for a moderator who is on a call in another one.
pub fn headline(playtest: Playtest) -> Text {
  attempt = playtest.attempt()
  if attempt.needs_reminder() { return reminder }
  if not playtest.is_running { return mood_of(playtest).label }
  if attempt.open_spell() is some(spell) {
    return "Legwork for {clock(spell.length_at(attempt.elapsed))}"
  }

  if attempt.offer() is not none { return "Hint due" }
  next = attempt.next_hint() else return "No hint to give"
  "{clock(next.due - attempt.elapsed)} to the next hint"
}

pub view HintPanel(playtest: Playtest) {
  live attempt = playtest.attempt()
  live mood = mood_of(playtest)
  live offer = @attempt.offer()

  <title>"{headline(playtest)} · Hint Clock"</title>
  <section
    id={panel_id}
    class="panel dark"
    class.is-stopped={not playtest.is_running}
    aria-label="Next hint"
    tabindex="-1"
  >
    <div class="top">
      <span class="mood {@mood.name}">{@mood.label}</span>
      if not @attempt.is_solved { <ClockButton playtest={playtest}/> }
    </div>
    <div class="face">
      if @attempt.is_solved {
        <Solved playtest={playtest}/>
      } else if @attempt.open_spell() is some(spell) {
        <InLegwork attempt={@attempt} spell={spell}/>
      } else if @offer is some(offer) {
        <OnOffer offer={offer}/>
      } else if @attempt.next_hint() is some(next) {
        <Waiting attempt={@attempt} next={next}/>
      } else {
        <div class="message">
          <h2>"No hint to give"</h2>
          <p class="muted">"Nothing that’s within their reach has a hint left."</p>
        </div>
      }
    </div>
    if not @attempt.is_solved { <LegworkButton attempt={@attempt}/> }
    if @attempt.spells.last() is some(spell) {
      <div class="edges" role="group" aria-label="The latest legwork">
        <SpellEdge attempt={@attempt} edge={:start} at={spell.from}/>
        if spell.to is some(end) { <SpellEdge attempt={@attempt} edge={:end} at={end}/> }
      </div>
    }
    <Answer attempt={@attempt}/>
  </section>
}

view ClockButton(playtest: Playtest) {
  <button class.lamp={not playtest.is_running} on.click={desk.set_running(not playtest.is_running)}>
    if playtest.is_running {
      <Icon name={icons.pause}/>"Stop the clock"
    } else {
      <Icon name={icons.play}/>"Start the clock"
    }
  </button>
}

view Subject(insight: Insight, step: Size, is_asked_for: Bool = false) {
  <p class="eyebrow">
    if is_asked_for { <b class="asked">"They asked"</b> " · " }
    <span class="hint-number">{hint_number(insight, step)}</span>
  </p>
  <h2 class="subject">{insight.label()}</h2>
}

view Waiting(attempt: Attempt, next: Countdown) {
  live left = next.due - attempt.elapsed
  live percent_left = 100.0 * F64(@left) / F64(attempt.waited(next.from, next.due))

  <div class="dial">
    <svg viewBox="0 0 100 100" aria-hidden="true">
      <circle class="ticks" cx="50" cy="50" r="40" pathLength="60"/>
      <circle class="track" cx="50" cy="50" r="47"/>
      <circle
        class="arc"
        cx="50"
        cy="50"
        r="47"
        pathLength="100"
        stroke-dasharray="{@percent_left.to_fixed(1)} 100"
      />
    </svg>
    <div>
      <span class="countdown" role="timer">{clock(@left)}</span><small>"to the next hint"</small>
    </div>
  </div>
  <div class="caption"><Subject insight={next.insight} step={next.step}/></div>
}

view OnOffer(offer: Offer) {
  <div class="message">
    <div>
      <Subject insight={offer.insight} step={offer.step} is_asked_for={offer.is_asked_for}/>
    </div>
    <blockquote role="alert">{offer.insight.hints[offer.step].text}</blockquote>
    <div class="choices">
      <button class="lamp" on.click={desk.record(:give(offer.insight.id, offer.step))}>
        "I’ve given this hint"
      </button>
      if offer.is_asked_for {
        <NeverMind insight={offer.insight.id}/>
      } else {
        <button on.click={desk.record(:hold)}>
          "They’re close: wait {hold_length / minute} minutes"
        </button>
      }
    </div>
  </div>
}

view NeverMind(insight: Id) {
  <button on.click={desk.record(:never_mind(insight))}>"Never mind"</button>
}

view InLegwork(attempt: Attempt, spell: Spell) {
  <div class="message spell">
    <h2>"Legwork"</h2>
    if attempt.legwork_in(spell) is some(legwork) and not legwork.name.is_blank() {
      <p class="spell-name">{legwork.name}</p>
    }
    <span class="spell-length" role="timer">{clock(spell.length_at(attempt.elapsed))}</span>
    if attempt.needs_reminder() {
      <p class="still" role="alert">{reminder}</p>
    } else {
      <p class="muted">"Hints wait until it’s done."</p>
    }
    if attempt.asked_about() is some(insight) {
      <p class="sealed"><b class="asked">"They asked"</b>" about “{insight.label()}”."</p>
      <NeverMind insight={insight.id}/>
    }
  </div>
}

view LegworkButton(attempt: Attempt) {
  live is_open = attempt.open_spell() is not none

  <button on.click={desk.record(if @is_open { :end_legwork } else { :begin_legwork })}>
    <Icon name={icons.footprints}/>
    if @is_open { "Legwork’s done" } else { "They’re doing legwork" }
  </button>
}

view SpellEdge(attempt: Attempt, edge: Edge, at: Seconds) {
  <div class="edge">
    <small>
      if edge == :start { "Legwork began {clock(at)}" } else { "Ended {clock(at)}" }
    </small>
    if attempt.room_to_backdate_spell(edge) > 0 {
      <button
        class="small"
        aria-label="Earlier: the {edge.name} of the legwork"
        data-tip="Move its {edge.name} back by up to {backdate_step} seconds"
        on.click={desk.record(:backdate_spell(edge))}
      >
        <Icon name={icons.history}/><span class="wide-only">"Earlier"</span>
      </button>
    }
  </div>
}

view Solved(playtest: Playtest) {
  <div class="message">
    <span class="cheer"><Icon name={icons.party_popper}/></span>
    <h2>"Solved in {clock(playtest.attempt().elapsed)}"</h2>
    if playtest.next_unsolved() is some(next) {
      <button class="lamp" on.click={desk.start_on(next)}>
        "Start {playtest.attempts[next].puzzle.label()}"
      </button>
      if playtest.is_suspended {
        <p class="muted">"The clock runs again when you pick an unsolved puzzle."</p>
      }
    } else {
      <p class="muted">"That was the last puzzle. Press Finish for the report."</p>
    }
  </div>
}

view Answer(attempt: Attempt) {
  <div class="bottom">
    <div>
      if not attempt.puzzle.answer.is_blank() {
        <p class="eyebrow">"Answer"</p>
        <p class="answer">{attempt.puzzle.answer}</p>
      }
    </div>
    if attempt.is_solved {
      <button on.click={desk.record(:unsolve)}>"Not solved after all"</button>
    } else {
      <button on.click={desk.record(:solve)}><Icon name={icons.flag}/>"They solved it"</button>
    }
  </div>
}
