// What's asked before a press is recorded.
import ../desk
import ../progress { Seconds }
import ../puzzle { Insight }
import ../questions
import ../wording { clock, hint_name }
import ./question_dialog { QuestionDialog }

pub view PressQuestion() {
  held = questions.press.subject else return

  match held.doubt {
    :unrecorded_hint(insight, step) => <HintQuestion insight={insight} step={step}/>
    :settled_tick(insight, at) => <UntickQuestion insight={insight} at={at}/>
  }
}

view HintQuestion(insight: Insight, step: Size) {
  <QuestionDialog
    heading="Did you give this hint?"
    decline="Cancel"
    on.decline={questions.press.withdraw()}
  >
    <p>"{hint_name(insight, step)}: “{insight.hints[step].text}”"</p>
    view answers() {
      <button on.click={desk.confirm_press()}>"No, I didn’t"</button>
      <button class="primary" on.click={desk.confirm_press(first: :give(insight.id, step))}>
        "Yes, I gave it"
      </button>
    }
  </QuestionDialog>
}

view UntickQuestion(insight: Insight, at: Seconds) {
  <QuestionDialog
    heading="Untick “{insight.label()}”?"
    decline="No, keep it"
    on.decline={questions.press.withdraw()}
  >
    <p>"It was ticked at {clock(at)}."</p>
    view answers() {
      <button class="primary" on.click={desk.confirm_press()}>"Yes, untick it"</button>
    }
  </QuestionDialog>
}
