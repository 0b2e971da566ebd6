// A chime for a moderator whose eyes are on the team. It starts off, since the team may hear it
// too.
import browser
import icons { Icon }
import ../desk
import ../device { Device }

pub port Speaker {
  ring()
}

pub data BrowserSpeaker {}

pub BrowserSpeaker is Speaker {
  fn ring(self) { play_chime() }
}

var is_on = false

// A browser allows sound only after a click, so this is made when the chime is turned on.
var audio: AudioContext? = none

live due = desk.under_way?.next_hint_falls_due()

// This takes one long sleep, since a hidden tab's repeating timers may run only once a minute.
task ring_when_due {
  run while @is_on
  restart on @due

  time_left = Moment.from_seconds(@due else return) - Device.now()
  if time_left <= 0s { return }
  await sleep(time_left)
  Speaker.ring()
}

pub view ChimeButton() {
  fn toggle() {
    @is_on = not @is_on
    if @is_on { Speaker.ring() }
  }

  label = "Chime when a hint is due"

  <button
    class="ghost icon"
    aria-label={label}
    data-tip={label}
    aria-pressed={@is_on}
    on.click={toggle()}
  >
    <Icon name={if @is_on { icons.bell_ring } else { icons.bell_off }}/>
  </button>
}

fn play_chime() {
  if @audio is none and window.supports("AudioContext") { @audio = AudioContext() }
  context = @audio else return
  for i, frequency in [659.25, 987.77] {
    start = context.current_time + 0.16 * F64(i)
    tone = OscillatorNode(context, frequency: frequency)
    volume = GainNode(context)
    volume.gain.set_value_at_time(0.15, start)
    volume.gain.exponential_ramp_to_value_at_time(0.001, start + 1.2)
    tone.connect(volume)
    volume.connect(context.destination)
    tone.start(start)
    tone.stop(start + 1.2)
  }
}
