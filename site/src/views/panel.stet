// The dark panel beside the insights. It has the clock's button, and chooses what to show below it.
import icons { Icon }
import ../desk
import ../headline { headline, mood_of }
import ../playtest { Playtest }
import ./hint_panel { NoHint, OnOffer, Waiting }
import ./legwork_panel { InLegwork, LatestSpell, LegworkButton }
import ./solve_panel { Answer, Solved }

pub const panel_id = "hint-panel"

pub view Panel(playtest: Playtest) {
  live attempt = playtest.attempt()
  live mood = mood_of(playtest)
  live offer = @attempt.offer()

  <title>"{headline(playtest)} · Hint Clock"</title>
  <section
    id={panel_id}
    class="panel dark"
    class.is-stopped={not playtest.is_running}
    aria-label="Next hint"
    tabindex="-1"
  >
    <div class="top">
      <span class="mood {@mood.name}">{@mood.label}</span>
      if not @attempt.is_solved { <ClockButton playtest={playtest}/> }
    </div>
    <div class="face">
      if @attempt.is_solved {
        <Solved playtest={playtest}/>
      } else if @attempt.open_spell() is some(spell) {
        <InLegwork attempt={@attempt} spell={spell}/>
      } else if @offer is some(offer) {
        <OnOffer offer={offer}/>
      } else if @attempt.next_hint() is some(next) {
        <Waiting attempt={@attempt} next={next}/>
      } else {
        <NoHint/>
      }
    </div>
    if not @attempt.is_solved { <LegworkButton attempt={@attempt}/> }
    <LatestSpell attempt={@attempt}/>
    <Answer attempt={@attempt}/>
  </section>
}

view ClockButton(playtest: Playtest) {
  <button class.lamp={not playtest.is_running} on.click={desk.set_running(not playtest.is_running)}>
    if playtest.is_running {
      <Icon name={icons.pause}/>"Stop the clock"
    } else {
      <Icon name={icons.play}/>"Start the clock"
    }
  </button>
}
