// The screen from which a test is begun.
import icons { Icon }
import ../desk
import ../plan
import ../puzzle { Puzzle }
import ../shelf

pub view Start() {
  <title>"Hint Clock"</title>
  <div class="start">
    <div class="pitch">
      <p class="eyebrow">"For test-solving a puzzle hunt"</p>
      <h1>"Know when to speak, " <em>"and how little to say."</em></h1>
      <p class="lead">
        "Each hint is timed from the moment your solvers could have had the insight it’s about."
      </p>
      <ol class="steps">
        <li>
          <Icon name={icons.ear}/>
          <div>
            <b>"Listen, and tick."</b>
            "Each insight you overhear starts the clock for those that build on it."
          </div>
        </li>
        <li>
          <Icon name={icons.timer}/>
          <div>
            <b>"Wait for the countdown."</b>
            "A hint stays sealed until it’s due, and the gentlest comes first."
          </div>
        </li>
        <li>
          <Icon name={icons.chart_gantt}/>
          <div>
            <b>"Hand the author a report."</b>
            "It shows where they worked, got stuck and skipped ahead."
          </div>
        </li>
      </ol>
    </div>
    <Ticket/>
  </div>
}

view Ticket() {
  var team = ""
  live puzzles = plan.hunt.puzzles_to_test()

  <form class="ticket dark" on.submit={shelf.begin(plan.hunt, @team)}>
    <div><p class="eyebrow">"Ready to test"</p><h2>{plan.hunt.label()}</h2></div>
    if @puzzles.is_empty() {
      <p>"This hunt has no puzzles yet. " <a href="?screen=hunt">"Add one"</a>"."</p>
    }
    <ul class="lineup">
      for puzzle in @puzzles key puzzle.id {
        <li><b>{puzzle.label()}</b> <small>{contents(puzzle)}</small></li>
      }
    </ul>
    <label>"Who’s solving?" <input placeholder="The team’s name" value={edit @team}/></label>
    <button class="lamp" disabled={@puzzles.is_empty()}>"Begin the test"</button>
    <p class="muted aside">
      "No team yet? "
      <button type="button" class="link" disabled={@puzzles.is_empty()} on.click={rehearse()}>
        "Rehearse"
      </button>
      " or "
      <a href="?screen=sample">"see a sample report"</a>
      "."
    </p>
  </form>
}

fn rehearse() {
  if shelf.begin(plan.hunt, "Rehearsal", is_rehearsal: true) { desk.set_running(true) }
}

fn contents(puzzle: Puzzle) -> Text {
  hints = puzzle.insights.sum(it => it.hints.size)
  "{puzzle.insights.size.with_noun("insight", "insights")}, {hints.with_noun("hint", "hints")}"
}
