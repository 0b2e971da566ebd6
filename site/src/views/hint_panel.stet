// The countdown, and the hint that it unseals or that they asked for.
import ../attempt { Attempt, Countdown, Offer, hold_length, minute }
import ../desk
import ../puzzle { Id, Insight }
import ../wording { clock, hint_number }

pub view Waiting(attempt: Attempt, next: Countdown) {
  live left = next.due - attempt.elapsed
  live percent_left = 100.0 * F64(@left) / F64(attempt.waited(next.from, next.due))

  <div class="dial">
    <svg viewBox="0 0 100 100" aria-hidden="true">
      <circle class="ticks" cx="50" cy="50" r="40" pathLength="60"/>
      <circle class="track" cx="50" cy="50" r="47"/>
      <circle
        class="arc"
        cx="50"
        cy="50"
        r="47"
        pathLength="100"
        stroke-dasharray="{@percent_left.to_fixed(1)} 100"
      />
    </svg>
    <div>
      <span class="countdown" role="timer">{clock(@left)}</span><small>"to the next hint"</small>
    </div>
  </div>
  <div class="caption"><Subject insight={next.insight} step={next.step}/></div>
}

pub view OnOffer(offer: Offer) {
  <div class="message">
    <div>
      <Subject insight={offer.insight} step={offer.step} is_asked_for={offer.is_asked_for}/>
    </div>
    <blockquote role="alert">{offer.insight.hints[offer.step].text}</blockquote>
    <div class="choices">
      <button class="lamp" on.click={desk.record(:give(offer.insight.id, offer.step))}>
        "I’ve given this hint"
      </button>
      if offer.is_asked_for {
        <NeverMind insight={offer.insight.id}/>
      } else {
        <button on.click={desk.record(:hold)}>
          "They’re close: wait {hold_length / minute} minutes"
        </button>
      }
    </div>
  </div>
}

pub view SealedRequest(insight: Insight) {
  <p class="sealed"><b class="asked">"They asked"</b>" about “{insight.label()}”."</p>
  <NeverMind insight={insight.id}/>
}

pub view NoHint() {
  <div class="message">
    <h2>"No hint to give"</h2>
    <p class="muted">"Nothing that’s within their reach has a hint left."</p>
  </div>
}

view Subject(insight: Insight, step: Size, is_asked_for: Bool = false) {
  <p class="eyebrow">
    if is_asked_for { <b class="asked">"They asked"</b> " · " }
    <span class="hint-number">{hint_number(insight, step)}</span>
  </p>
  <h2 class="subject">{insight.label()}</h2>
}

view NeverMind(insight: Id) {
  <button on.click={desk.record(:never_mind(insight))}>"Never mind"</button>
}
