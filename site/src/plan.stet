// The hunt that the author is writing, which is kept in the browser.
import storage
import ./hunt { Hunt }
import ./puzzle { Hint, Id, Puzzle }
import ./sample { sample_hunt }

live saved = storage.slot("hunt", sample_hunt(), area: :unsent)

pub live hunt = @saved.value
pub live is_unreadable = @saved.is_unreadable

pub fn change(make_change: pure fn(edit Hunt)) { @saved.change(it => make_change(edit it)) }

pub fn add_puzzle() -> Id { @saved.change(it => it.add_puzzle()) }

pub fn change_puzzle(id: Id, make_change: pure fn(edit Puzzle)) {
  change(it => {
    if edit it.puzzles.first_where(puzzle => puzzle.id == id) is some(found) {
      make_change(edit found)
    }
  })
}

pub fn change_hints(puzzle_id: Id, insight_id: Id, make_change: pure fn(edit List<Hint>)) {
  change_puzzle(puzzle_id, it => {
    var hints = it.hints_of(insight_id)
    make_change(edit hints)
    it.set_hints(insight_id, hints)
  })
}
