// The panel's part for legwork: the spell that's open, its button, and the latest spell's edges.
import icons { Icon }
import ../attempt { Attempt, backdate_step }
import ../desk
import ../headline { reminder }
import ../progress { Seconds }
import ../spells { Edge, Spell }
import ../wording { clock }
import ./hint_panel { SealedRequest }

pub view InLegwork(attempt: Attempt, spell: Spell) {
  <div class="message spell">
    <h2>"Legwork"</h2>
    if attempt.legwork_in(spell) is some(legwork) and not legwork.name.is_blank() {
      <p class="spell-name">{legwork.name}</p>
    }
    <span class="spell-length" role="timer">{clock(spell.length_at(attempt.elapsed))}</span>
    if attempt.needs_reminder() {
      <p class="still" role="alert">{reminder}</p>
    } else {
      <p class="muted">"Hints wait until it’s done."</p>
    }
    if attempt.asked_about() is some(insight) { <SealedRequest insight={insight}/> }
  </div>
}

pub view LegworkButton(attempt: Attempt) {
  live is_open = attempt.open_spell() is not none

  <button on.click={desk.record(if @is_open { :end_legwork } else { :begin_legwork })}>
    <Icon name={icons.footprints}/>
    if @is_open { "Legwork’s done" } else { "They’re doing legwork" }
  </button>
}

pub view LatestSpell(attempt: Attempt) {
  spell = attempt.spells.last() else return

  <div class="edges" role="group" aria-label="The latest legwork">
    <SpellEdge attempt={attempt} edge={:start} at={spell.from}/>
    if spell.to is some(end) { <SpellEdge attempt={attempt} edge={:end} at={end}/> }
  </div>
}

view SpellEdge(attempt: Attempt, edge: Edge, at: Seconds) {
  <div class="edge">
    <small>
      if edge == :start { "Legwork began {clock(at)}" } else { "Ended {clock(at)}" }
    </small>
    if attempt.room_to_backdate_spell(edge) > 0 {
      <button
        class="small"
        aria-label="Earlier: the {edge.name} of the legwork"
        data-tip="Move its {edge.name} back by up to {backdate_step} seconds"
        on.click={desk.record(:backdate_spell(edge))}
      >
        <Icon name={icons.history}/><span class="wide-only">"Earlier"</span>
      </button>
    }
  </div>
}
