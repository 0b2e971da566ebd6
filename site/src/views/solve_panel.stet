// The panel's part for a solve: the answer, its button, and what shows once they have it.
import icons { Icon }
import ../attempt { Attempt }
import ../desk
import ../playtest { Playtest }
import ../wording { clock }

pub view Solved(playtest: Playtest) {
  <div class="message">
    <span class="cheer"><Icon name={icons.party_popper}/></span>
    <h2>"Solved in {clock(playtest.attempt().elapsed)}"</h2>
    if playtest.next_unsolved() is some(next) {
      <button class="lamp" on.click={desk.start_on(next)}>
        "Start {playtest.attempts[next].puzzle.label()}"
      </button>
      if playtest.is_suspended {
        <p class="muted">"The clock runs again when you pick an unsolved puzzle."</p>
      }
    } else {
      <p class="muted">"That was the last puzzle. Press Finish for the report."</p>
    }
  </div>
}

pub view Answer(attempt: Attempt) {
  <div class="bottom">
    <div>
      if not attempt.puzzle.answer.is_blank() {
        <p class="eyebrow">"Answer"</p>
        <p class="answer">{attempt.puzzle.answer}</p>
      }
    </div>
    if attempt.is_solved {
      <button on.click={desk.record(:unsolve)}>"Not solved after all"</button>
    } else {
      <button on.click={desk.record(:solve)}><Icon name={icons.flag}/>"They solved it"</button>
    }
  </div>
}
