// What's asked before Undo or Redo. It isn't a `dialog.confirm`, since its times go on growing.
import widgets/dialog
import ../desk
import ../playtest { Playtest }
import ../upset { Upset }
import ../wording { clock }

fn describe(upset: Upset, playtest: Playtest) -> Text {
  match upset {
    :moves_clock(i, gain) => {
      verb = if gain > 0 { "gains" } else { "loses" }
      "{playtest.attempts[i].puzzle.label()} {verb} {clock(gain.abs())}."
    }
    :takes_back(i, given) => {
      insights = playtest.attempts[i].puzzle.insights
      insight = insights.first_where(it => it.id == given.insight) else panic("it was just given")
      hint = "Hint {given.step + 1} of {insight.hints.size} for “{insight.label()}”"
      "{hint} is taken back: “{insight.hints[given.step].text}”"
    }
  }
}

pub view UndoQuestion(playtest: Playtest) {
  question = desk.question else return
  verb = question.direction.label

  <dialog.AlertDialog aria-label="{verb} this?" on.close={desk.decline()}>
    <div class="stack">
      <h2>"{verb} this {question.change}?"</h2>
      <ul>
        for i, upset in question.upsets key i { <li>{describe(upset, playtest)}</li> }
      </ul>
    </div>
    <footer>
      <button on.click={desk.decline()}>"Cancel"</button>
      <button class="primary" on.click={desk.agree()}>"{verb} it"</button>
    </footer>
  </dialog.AlertDialog>
}
