// The author's fields for a puzzle's insights and their hints.
import icons { Icon }
import text_search
import extra/sortable { Sortable }
import widgets/combobox { MultiSelect, Option }
import widgets/toasts
import ../plan
import ../puzzle { Id, Insight, Puzzle, unused_id }
import ./hint_editor { Hints }
import ./legwork_editor { LegworkEditor }

pub view InsightEditors(puzzle: Puzzle) {
  fn add_insight() {
    id = unused_id(puzzle.insights.map(it => it.id))
    plan.change_puzzle(puzzle.id, it => _ = it.add_insight(""))
    Window.focus("insight-{id}")
  }

  fn move_insight(id: Id, to: Size) {
    var trial = copy puzzle
    if not trial.move_insight(id, to) {
      return toasts.show("An insight has to stay below those that it builds on.", kind: :warning)
    }

    plan.change_puzzle(puzzle.id, it => _ = it.move_insight(id, to))
  }

  <p class="muted advice">
    "List what solvers have to realize. An insight is within their reach once they have everything that it builds on, and its first hint is timed from then."
  </p>
  <Sortable
    class="insights"
    items={puzzle.insights}
    id={it => it.id}
    name={it => it.label()}
    label="Insights"
    by_handle_only={true}
    on.move={move_insight(value.id, value.to.index)}
  >
    view row(insight) { <InsightEditor puzzle={puzzle} insight={insight}/> }
  </Sortable>
  <button class="primary add" on.click={add_insight()}>
    <Icon name={icons.plus}/>"Add an insight"
  </button>
}

view InsightEditor(puzzle: Puzzle, insight: Insight) {
  live number = puzzle.insights_above(insight.id).size + 1

  fn rename(name: Str) {
    id = insight.id
    plan.change_puzzle(puzzle.id, it => it.rename_insight(id, name))
  }

  <div class="insight-fields">
    <div class="heading">
      <span class="numeral">"{@number}"</span>
      <input
        id="insight-{insight.id}"
        aria-label="Insight {@number}"
        placeholder="What do they have to realize?"
        value={insight.name}
        on.input={rename(value)}
      />
      <button
        class="ghost icon"
        aria-label="Delete insight {@number}"
        on.click={delete_insight(puzzle.id, insight)}
      >
        <Icon name={icons.trash_2}/>
      </button>
    </div>
    if @number > 1 {
      <Needs puzzle={puzzle} insight={insight} number={@number}/>
    }
    <Hints puzzle_id={puzzle.id} insight={insight} number={@number}/>
    <LegworkEditor puzzle_id={puzzle.id} insight={insight} number={@number}/>
  </div>
}

action delete_insight(puzzle_id: Id, insight: Insight) {
  skip if running

  question = "Delete “{insight.label()}” and its hints?"
  detail = "Anything that builds on it will build on its prerequisites instead."
  if await plan.confirm(question, detail, "Delete") {
    plan.change_puzzle(puzzle_id, it => it.remove_insight(insight.id))
  }
}

fn option_for(insight: Insight) -> Option {
  Option { value: "{insight.id}", label: insight.label() }
}

view Needs(puzzle: Puzzle, insight: Insight, number: Int) {
  var search = ""
  live above = puzzle.insights_above(insight.id)

  fn choose(options: [Option]) {
    (id, needs) = (insight.id, options.filter_map(it => it.value.to_int()))
    plan.change_puzzle(puzzle.id, it => it.set_needs(id, needs))
  }

  <div class="needs">
    <span class="eyebrow">"Builds on"</span>
    <MultiSelect
      aria-label="Insight {number} builds on"
      placeholder={if insight.needs.is_empty() { "Nothing, so it’s timed from the start" }}
      no_options="Only an insight above this one can be chosen."
      chosen={@above.filter(it => insight.needs.has(it.id)).map(option_for)}
      options={@above.filter(it => text_search.contains(it.label(), @search)).map(option_for)}
      on.search={@search = value}
      on.change={choose(value)}
    />
  </div>
}
