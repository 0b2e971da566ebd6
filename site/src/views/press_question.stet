// What's asked before a press is recorded. It isn't a `dialog.confirm`, since another tab's change
// withdraws it.
import widgets/dialog
import ../desk
import ../progress { Seconds }
import ../puzzle { Insight }
import ../wording { clock }

pub view PressQuestion() {
  doubt = desk.doubt else return

  match doubt {
    :unrecorded_hint(insight, step) => <HintQuestion insight={insight} step={step}/>
    :settled_tick(insight, at) => <UntickQuestion insight={insight} at={at}/>
  }
}

view HintQuestion(insight: Insight, step: Size) {
  question = "Did you give this hint?"

  <dialog.AlertDialog aria-label={question} on.close={desk.drop_press()}>
    <div class="stack">
      <h2>{question}</h2>
      <p>
        "Hint {step + 1} of {insight.hints.size} for “{insight.label()}”: “{insight.hints[step].text}”"
      </p>
    </div>
    <footer>
      <button on.click={desk.drop_press()}>"Cancel"</button>
      <button on.click={desk.confirm_press()}>"No, I didn’t"</button>
      <button class="primary" on.click={desk.confirm_press(first: :give(insight.id, step))}>
        "Yes, I gave it"
      </button>
    </footer>
  </dialog.AlertDialog>
}

view UntickQuestion(insight: Insight, at: Seconds) {
  question = "Untick “{insight.label()}”?"

  <dialog.AlertDialog aria-label={question} on.close={desk.drop_press()}>
    <div class="stack">
      <h2>{question}</h2>
      <p>"It was ticked at {clock(at)}."</p>
    </div>
    <footer>
      <button on.click={desk.drop_press()}>"No, keep it"</button>
      <button class="primary" on.click={desk.confirm_press()}>"Yes, untick it"</button>
    </footer>
  </dialog.AlertDialog>
}
