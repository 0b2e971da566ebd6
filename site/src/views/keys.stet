// The moderator's keyboard shortcuts.
import widgets/dialog
import widgets/shortcuts { Command, Keys }
import ../desk
import ../playtest { Act, Playtest }

type Shortcut = record(Act) | set_running(Bool) | write_note | undo | redo | help

var listener = shortcuts.Listener()
var shows_help = false

live commands = if desk.under_way is some(playtest) { commands_for(playtest) } else { [] }

fn commands_for(playtest: Playtest) -> List<Command<Shortcut>> {
  attempt = playtest.attempt()
  var all = List<Command<Shortcut>>()
  for i, insight in attempt.puzzle.insights {
    if i >= 9 { break }
    act: Act = if attempt.reached.has(insight.id) { :untick(insight.id) } else { :tick(insight.id) }
    all.push(Command { id: :record(act), label: "Tick: {insight.label()}", keys: Keys("{i + 1}") })
  }

  if attempt.offer() is some(offer) {
    give = Act.give(offer.insight.id, offer.step)
    all.push(Command { id: :record(give), label: "I’ve given this hint", keys: "h" })
    if not offer.is_asked_for {
      all.push(Command { id: :record(:hold), label: "They’re close", keys: "w" })
    }
  }

  if not attempt.is_solved {
    act: Act = if attempt.open_spell() is none { :begin_legwork } else { :end_legwork }
    all.push(Command { id: :record(act), label: "Begin or end legwork", keys: "l" })
  }

  // A solved puzzle's clock can't be started, but a suspended one can be stopped for a break.
  toggle = Shortcut.set_running(not playtest.is_running and not attempt.is_solved)
  all.push(Command { id: toggle, label: "Start or stop the clock", keys: "s" })
  all.push(Command { id: :write_note, label: "Write a note", keys: "n" })
  all.push(Command { id: :undo, label: "Undo", keys: "mod+z" })
  all.push(Command { id: :redo, label: "Redo", keys: "mod+shift+z" })
  all.push(Command { id: :help, label: "Show these shortcuts", keys: "?" })
  all
}

pub fn press(event: KeyEvent) {
  shortcut = @listener.press(event, @commands) else return
  if event.repeat { return }
  match shortcut {
    :record(act) => desk.record(act)
    :set_running(is_running) => desk.set_running(is_running)
    :write_note => Window.focus("note")
    :undo => desk.go(:undo)
    :redo => desk.go(:redo)
    :help => show_help()
  }
}

pub fn show_help() { @shows_help = true }

pub view Help() {
  if not @shows_help { return }
  <dialog.Dialog aria-label="Keyboard shortcuts" on.close={@shows_help = false}>
    <h2>"Keyboard shortcuts"</h2>
    <shortcuts.Sheet commands={@commands}/>
    <p class="muted">
      "When a hint is due, H says that you’ve given it, and W waits unless they asked for it."
    </p>
    <footer><button on.click={@shows_help = false}>"Close"</button></footer>
  </dialog.Dialog>
}
