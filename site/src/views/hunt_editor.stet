// The author's screen, with the hunt's puzzles down one side.
import icons { Icon }
import extra/sortable { Sortable }
import ../desk
import ../plan
import ../puzzle { Id, Puzzle }
import ./hunt_files { HuntFiles }
import ./insight_editor { InsightEditors }

var chosen: Id? = none

live open_puzzle =
  plan.hunt.puzzles.get(plan.hunt.puzzles.find_where(it => it.id == @chosen) else 0)

pub view HuntEditor() {
  <title>"Edit the hunt · Hint Clock"</title>
  <header>
    <hgroup><p class="eyebrow">"For the author"</p><h1>{plan.hunt.label()}</h1></hgroup>
    <HuntFiles/>
  </header>
  <div class="editor">
    if desk.under_way is some(playtest) {
      <p class="alert">
        "The test with {playtest.booking.team} keeps the hunt as it was. What you change here is for the next one."
      </p>
    }
    <PuzzleList/>
    if @open_puzzle is some(puzzle) {
      <PuzzleEditor puzzle={puzzle} key={puzzle.id}/>
    } else {
      <p class="empty">"Add a puzzle, and then list the insights that it takes to solve it."</p>
    }
  </div>
}

view PuzzleList() {
  <div class="leaf contents">
    <label>
      "Hunt title"
      <input value={plan.hunt.title} on.input={plan.change(it => it.title = copy value)}/>
    </label>
    <Sortable
      items={plan.hunt.puzzles}
      id={puzzle => puzzle.id}
      name={puzzle => puzzle.label()}
      label="Puzzles"
      on.move={plan.change(it => value.apply(edit it.puzzles, puzzle => puzzle.id))}
    >
      view row(puzzle) {
        <button
          class="plain choice"
          aria-current={if @open_puzzle?.id == puzzle.id { "true" }}
          on.click={@chosen = puzzle.id}
        >
          {puzzle.label()}
        </button>
      }
    </Sortable>
    <button on.click={add_puzzle()}><Icon name={icons.plus}/>"Add a puzzle"</button>
  </div>
}

fn add_puzzle() {
  plan.change(it => it.add_puzzle())
  @chosen = plan.hunt.puzzles.last()?.id
  Window.focus("puzzle-title")
}

view PuzzleEditor(puzzle: Puzzle) {
  <div class="stack">
    <div class="leaf naming">
      <label>
        "Puzzle title"
        <input
          id="puzzle-title"
          value={puzzle.title}
          on.input={plan.change_puzzle(puzzle.id, it => it.title = copy value)}
        />
      </label>
      <label>
        "Answer"
        <input
          value={puzzle.answer}
          on.input={plan.change_puzzle(puzzle.id, it => it.answer = copy value)}
        />
      </label>
      <button class="ghost" on.click={delete_puzzle(puzzle.id, puzzle.label())}>
        <Icon name={icons.trash_2}/>"Delete puzzle"
      </button>
    </div>
    <InsightEditors puzzle={puzzle}/>
  </div>
}

action delete_puzzle(id: Id, title: Text) {
  skip if running

  if await plan.confirm("Delete {title}?", "Its insights and hints go with it.", "Delete") {
    plan.change(it => it.puzzles.retain(puzzle => puzzle.id != id))
  }
}
