// A chime for a moderator whose eyes are on the team. It starts off, since the team may hear it
// too.
import browser
import icons { Icon }
import ../desk
import ../device { Device }
import ../playtest { Playtest }
import ../puzzle { Id }
import ../timekeeper

pub port Speaker {
  ring()
}

pub data BrowserSpeaker {}

pub BrowserSpeaker is Speaker {
  fn ring(self) { play_chime() }
}

var is_on = false

// A browser allows sound only after a click, so this is made when the chime is turned on.
var audio: AudioContext? = none

live due = desk.under_way?.next_hint_falls_due()

// The desk reads the device's clock each second, and so sees a jump or a sleep that a timer misses.
// But a hidden tab's repeating timers may run only once a minute, so there one long sleep will do.
fn wait_until(time: Int) {
  _ = await race(
    () => await timekeeper.reach(time),
    () => {
      await sleep(Moment.from_seconds(time) - Device.now())
      if Window.is_visible() { await timekeeper.reach(time) }
    },
  )
}

task ring_when_due {
  run while @is_on
  restart on @due

  time = @due else return
  if Moment.from_seconds(time) <= Device.now() { return }
  await wait_until(time)
  Speaker.ring()
}

data SpellId { playtest: Id, puzzle: Size, number: Size }

// The spells that have been seen short of their reminders. Each leaves as it rings, so that a break
// or a visit to another puzzle doesn't make it ring again.
var awaited = Set<SpellId>()

live spell = if desk.under_way is some(playtest) { open_spell(playtest) } else { none }
live needs_reminder = desk.under_way?.attempt().needs_reminder() else false
live reminder_due = desk.under_way?.reminder_falls_due()

fn open_spell(playtest: Playtest) -> SpellId? {
  attempt = playtest.attempt()
  if attempt.open_spell() is none { return none }
  SpellId { playtest: playtest.booking.id, puzzle: playtest.current, number: attempt.spells.size }
}

task ring_for_reminder {
  restart on @spell, @needs_reminder, @reminder_due

  id = @spell else return
  if not @needs_reminder {
    @awaited.add(id)
    await wait_until(@reminder_due else return)
  }

  if @awaited.swap_remove(id) and @is_on { Speaker.ring() }
}

pub view ChimeButton() {
  fn toggle() {
    @is_on = not @is_on
    if @is_on { Speaker.ring() }
  }

  label = "Chime when a hint is due"

  <button
    class="ghost icon"
    aria-label={label}
    data-tip={label}
    aria-pressed={@is_on}
    on.click={toggle()}
  >
    <Icon name={if @is_on { icons.bell_ring } else { icons.bell_off }}/>
  </button>
}

fn play_chime() {
  if @audio is none and window.supports("AudioContext") { @audio = AudioContext() }
  context = @audio else return
  for i, frequency in [659.25, 987.77] {
    start = context.current_time + 0.16 * F64(i)
    tone = OscillatorNode(context, frequency: frequency)
    volume = GainNode(context)
    volume.gain.set_value_at_time(0.15, start)
    volume.gain.exponential_ramp_to_value_at_time(0.001, start + 1.2)
    tone.connect(volume)
    volume.connect(context.destination)
    tone.start(start)
    tone.stop(start + 1.2)
  }
}
