// The author's fields for one insight's hints.
import icons { Icon }
import extra/sortable { Sortable }
import ../plan
import ../puzzle { Hint, Id, Insight, Minutes, unused_id }
import ./minutes_field { MinutesField }

pub view Hints(puzzle_id: Id, insight: Insight, number: Int) {
  fn add_hint() {
    id = unused_id(insight.hints.map(it => it.id))
    plan.change_hints(puzzle_id, insight.id, hints => hints.push(Hint { id }))
    Window.focus("hint-{insight.id}-{id}")
  }

  <div class="hints">
    <span class="eyebrow">"Hints, from gentle to direct"</span>
    <Sortable
      class="ladder"
      items={insight.hints}
      id={it => it.id}
      name={it => it.text}
      label="Hints for insight {number}"
      by_handle_only={true}
      on.move={plan.change_hints(
        puzzle_id,
        insight.id,
        hints => value.apply(edit hints, it => it.id),
      )}
    >
      view row(hint) {
        <HintRow puzzle_id={puzzle_id} insight={insight} number={number} hint={hint}/>
      }
    </Sortable>
    <button
      class="ghost small add"
      aria-label="Add a hint to insight {number}"
      on.click={add_hint()}
    >
      <Icon name={icons.plus}/>"Add a hint"
    </button>
  </div>
}

view HintRow(puzzle_id: Id, insight: Insight, number: Int, hint: Hint) {
  live step = insight.hints.find_where(it => it.id == hint.id) else 0
  live name = "hint {number}.{@step + 1}"

  fn save_wait(minutes: Minutes) { change(it => it.wait = minutes) }

  fn change(make_change: pure fn(edit Hint)) {
    id = hint.id
    plan.change_hints(puzzle_id, insight.id, hints => {
      if edit hints.first_where(it => it.id == id) is some(found) { make_change(edit found) }
    })
  }

  <div class="hint">
    <textarea
      id="hint-{insight.id}-{hint.id}"
      rows="1"
      aria-label="Text of {@name}"
      placeholder="What should the moderator say? A blank hint is left out."
      value={hint.text}
      on.input={change(it => it.text = copy value)}
    ></textarea>
    <div class="wait">
      <MinutesField label="Minutes before {@name}" saved={hint.wait} on.save={save_wait(value)}/>
      <small>
        if @step == 0 { "min after it’s within reach" } else { "min after the hint before" }
      </small>
      <button
        class="ghost icon"
        aria-label="Delete {@name}"
        on.click={delete_hint(puzzle_id, insight.id, hint)}
      >
        <Icon name={icons.x}/>
      </button>
    </div>
  </div>
}

action delete_hint(puzzle_id: Id, insight_id: Id, hint: Hint) {
  skip if running

  if hint.text.is_blank() or await plan.confirm("Delete this hint?", hint.text, "Delete") {
    plan.change_hints(puzzle_id, insight_id, hints => hints.retain(it => it.id != hint.id))
  }
}
