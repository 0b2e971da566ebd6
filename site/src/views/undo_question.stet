// What's asked before Undo or Redo.
import ../desk
import ../playtest { Playtest }
import ../questions
import ../timekeeper
import ../upset { Upset, upsets }
import ../wording { clock, hint_name }
import ./question_dialog { QuestionDialog }

fn describe(upset: Upset, playtest: Playtest) -> Text {
  match upset {
    :moves_clock(i, gain) => {
      verb = if gain > 0 { "gains" } else { "loses" }
      "{playtest.attempts[i].puzzle.label()} {verb} {clock(gain.abs())}."
    }
    :takes_back(i, given) => {
      insights = playtest.attempts[i].puzzle.insights
      insight = insights.first_where(it => it.id == given.insight) else panic("it was just given")
      "{hint_name(insight, given.step)} is taken back: “{insight.hints[given.step].text}”"
    }
  }
}

pub view UndoQuestion(playtest: Playtest) {
  step = questions.undo.subject else return
  verb = step.direction.label

  <QuestionDialog
    heading="{verb} this {step.change}?"
    label="{verb} this?"
    decline="Cancel"
    on.decline={questions.undo.withdraw()}
  >
    <ul>
      for i, upset in upsets(playtest, step.leads_to.as_of(timekeeper.now)) key i {
        <li>{describe(upset, playtest)}</li>
      }
    </ul>
    view answers() {
      <button class="primary" on.click={desk.confirm_step()}>"{verb} it"</button>
    }
  </QuestionDialog>
}
