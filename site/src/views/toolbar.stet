// The controls for the test as a whole, and for putting mistakes right.
import icons { Icon }
import router
import widgets/dialog
import widgets/menus
import ../attempt { Attempt }
import ../desk
import ../draft
import ../history
import ../playtest { Playtest }
import ../puzzle { Id, Minutes }
import ../shelf
import ../wording { clock }
import ./chime { ChimeButton }
import ./keys
import ./undo_question { UndoQuestion }

action finish(id: Id) {
  skip if running

  var detail = "The clock stops, and the report is kept in this browser."
  if not draft.text.is_blank() { detail += " The note that you’re writing goes in it too." }
  if await dialog.confirm(
    "Finish this test?",
    detail: detail,
    accept: "Finish and see the report",
  ) {
    shelf.finish(id)
    router.push("?screen=reports&test={id}")
  }
}

pub view Toolbar(playtest: Playtest) {
  var is_winding_back = false

  // The break was on the puzzle for which the dialog was opened, and another tab may move the team.
  task close_after_a_move {
    restart on playtest.booking.id, playtest.current

    @is_winding_back = false
  }

  <div class="row tools">
    if playtest.booking.is_rehearsal {
      attempt = playtest.attempt()
      <button
        class="primary"
        aria-label="Jump to the next hint"
        disabled={attempt.next_hint() is none or attempt.offer() is not none}
        on.click={desk.fast_forward()}
      >
        <Icon name={icons.fast_forward}/><span class="wide-only">"Jump to the next hint"</span>
      </button>
    }
    <button class="ghost undo" disabled={not history.can_undo} on.click={desk.go(:undo)}>
      <Icon name={icons.undo_2}/>
      <span>
        if history.can_undo { "Undo {history.last_change}" } else { "Undo" }
      </span>
    </button>
    <button
      class="ghost icon"
      aria-label="Redo"
      data-tip="Redo"
      disabled={not history.can_redo}
      on.click={desk.go(:redo)}
    >
      <Icon name={icons.redo_2}/>
    </button>
    <ChimeButton/>
    <menus.Menu class="ghost icon" aria-label="More">
      view label() { <Icon name={icons.ellipsis}/> }
      <menus.MenuItem on.click={@is_winding_back = true}>"Wind the clock back…"</menus.MenuItem>
      <menus.MenuItem on.click={keys.show_help()}>"Keyboard shortcuts"</menus.MenuItem>
    </menus.Menu>
    <button on.click={finish(playtest.booking.id)}>"Finish"</button>
    <UndoQuestion playtest={playtest}/>
    if @is_winding_back {
      <WindBack attempt={playtest.attempt()} on.close={@is_winding_back = false}/>
    }
  </div>
}

view WindBack(attempt: Attempt, on.close) {
  var minutes: Minutes? = none

  fn submit() {
    desk.wind_back(@minutes else return)
    on.close()
  }

  <dialog.Dialog aria-label="Wind the clock back" on.close={on.close()}>
    <form on.submit={submit()}>
      <h2>"Left the clock running?"</h2>
      <label>
        "Minutes to take off"
        <input inputmode="numeric" autofocus value={edit @minutes}/>
      </label>
      <p class="muted">
        "The clock goes back no further than the last tick, hint, wait or note, or the start or end of legwork, or else its start, which is {clock(attempt.room_to_wind_back())} ago."
        if attempt.is_solved { " The solve moves back with it." }
      </p>
      <footer>
        <button type="button" on.click={on.close()}>"Cancel"</button>
        <button class="primary" disabled={@minutes is none}>"Wind back"</button>
      </footer>
    </form>
  </dialog.Dialog>
}
