// The screen that the moderator watches during a test.
import icons { Icon }
import ../desk
import ../playtest { Playtest }
import ../wording { clock }
import ./insight_list { InsightList }
import ./notebook { Notebook }
import ./panel { Panel }
import ./press_question { PressQuestion }
import ./toolbar { Toolbar }

pub view Testing(playtest: Playtest) {
  live attempt = playtest.attempt()

  <header>
    <hgroup>
      <p class="eyebrow">"{playtest.booking.team} · {playtest.booking.hunt}"</p>
      <h1>{@attempt.puzzle.label()}</h1>
    </hgroup>
    <Toolbar playtest={playtest}/>
  </header>
  <PuzzlePicker playtest={playtest}/>
  <div class="board">
    <Panel playtest={playtest}/>
    <div class="stack">
      <InsightList attempt={@attempt} key={playtest.current}/>
      <Notebook attempt={@attempt}/>
    </div>
  </div>
  <PressQuestion/>
}

// A running clock goes with the team to the puzzle that's picked, and a stopped one stays stopped.
view PuzzlePicker(playtest: Playtest) {
  <div class="picker" role="group" aria-label="The puzzle that the team is on">
    for i, attempt in playtest.attempts key i {
      is_current = i == playtest.current
      <button
        aria-label="Move the team to {attempt.puzzle.label()}"
        aria-pressed={is_current}
        on.click={if not is_current { desk.pick(i) }}
      >
        if attempt.is_solved { <Icon name={icons.circle_check}/> }
        if is_current and playtest.is_running { <span class="running"></span> }
        {attempt.puzzle.label()}
        <span class="puzzle-time">{clock(attempt.elapsed)}</span>
      </button>
    }
  </div>
}
