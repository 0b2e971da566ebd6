// The hunt that the author is writing, which is kept in the browser.
import widgets/dialog
import widgets/toasts
import ./hunt { Hunt }
import ./puzzle { Hint, Id, Puzzle }
import ./saved_hunt { SavedHunt }
import ./saves

pub live hunt = saves.hunt.value.hunt()

fn turn_down() {
  toasts.show("That wasn’t done, since another tab had changed the hunt.", kind: :warning)
}

// An edit is meant for the hunt on the screen. In any other, its ids may stand for something else.
pub fn change(make_change: pure fn(edit Hunt)) {
  shown = @hunt
  is_made = saves.hunt.change(it => {
    var edited = it.hunt()
    if edited != shown { return false }
    make_change(edit edited)
    it = SavedHunt(edited, unreadable: it.unreadable)
    true
  })

  if not is_made { turn_down() }
}

// Asks before work is thrown away. A yes counts only for the hunt that the question was about.
pub fn confirm(question: Str, detail: Str, accept: Str) -> Bool {
  asked_about = copy @hunt
  if not await dialog.confirm(question, detail: detail, accept: accept, is_destructive: true) {
    return false
  }

  if @hunt != asked_about { turn_down() }
  @hunt == asked_about
}

pub fn change_puzzle(id: Id, make_change: pure fn(edit Puzzle)) {
  change(it => {
    if edit it.puzzles.first_where(puzzle => puzzle.id == id) is some(found) {
      make_change(edit found)
    }
  })
}

pub fn change_hints(puzzle_id: Id, insight_id: Id, make_change: pure fn(edit List<Hint>)) {
  change_puzzle(puzzle_id, it => {
    var hints = it.hints_of(insight_id)
    make_change(edit hints)
    it.set_hints(insight_id, hints)
  })
}
