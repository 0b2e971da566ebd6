// The author's fields for the legwork that follows one insight.
import icons { Icon }
import ../plan
import ../puzzle { Id, Insight, Legwork }
import ./minutes_field { MinutesField }

const first_guess = 5

pub view LegworkEditor(puzzle_id: Id, insight: Insight, number: Int) {
  fn add_legwork() {
    save(puzzle_id, insight.id, Legwork { name: "", minutes: first_guess })
    Window.focus("legwork-{insight.id}")
  }

  <div class="legwork">
    if insight.legwork is some(legwork) {
      <span class="eyebrow">"Legwork, which begins when it’s ticked"</span>
      <Fields puzzle_id={puzzle_id} insight_id={insight.id} number={number} legwork={legwork}/>
    } else {
      <button
        class="ghost small add"
        aria-label="Add legwork to insight {number}"
        on.click={add_legwork()}
      >
        <Icon name={icons.plus}/>"Add legwork"
      </button>
    }
  </div>
}

view Fields(puzzle_id: Id, insight_id: Id, number: Int, legwork: Legwork) {
  <div class="fields">
    <input
      id="legwork-{insight_id}"
      class="job"
      aria-label="Name of the legwork for insight {number}"
      placeholder="What do they have to carry out?"
      value={legwork.name}
      on.input={save(puzzle_id, insight_id, Legwork { ..legwork, name: value })}
    />
    <div class="expected">
      <MinutesField
        label="Minutes of legwork for insight {number}"
        saved={legwork.minutes}
        on.save={save(puzzle_id, insight_id, Legwork { ..legwork, minutes: value })}
      />
      <small>"min expected"</small>
      <button
        class="ghost icon"
        aria-label="Delete the legwork for insight {number}"
        on.click={delete_legwork(puzzle_id, insight_id, legwork)}
      >
        <Icon name={icons.x}/>
      </button>
    </div>
  </div>
}

fn save(puzzle_id: Id, insight_id: Id, legwork: Legwork?) {
  plan.change_puzzle(puzzle_id, it => it.set_legwork(insight_id, legwork))
}

action delete_legwork(puzzle_id: Id, insight_id: Id, legwork: Legwork) {
  skip if running

  if legwork.name.is_blank() or await plan.confirm("Delete this legwork?", legwork.name, "Delete") {
    save(puzzle_id, insight_id, none)
  }
}
