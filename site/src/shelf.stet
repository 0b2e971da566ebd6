// The tests in this browser, which are begun, finished, taken up again and deleted.
import ./desk
import ./draft
import ./history
import ./hunt { Hunt }
import ./playtest { Booking, Playtest }
import ./puzzle { Id }
import ./saves
import ./timekeeper

pub live finished = saves.tests.value.finished

pub fn find(id: Id) -> Playtest? {
  if @finished.first_where(it => it.booking.id == id) is some(found) { return found }
  if desk.under_way?.booking.id == id { desk.under_way } else { none }
}

// Returns false if there are no puzzles, or if another tab has begun a test already.
pub fn begin(hunt: Hunt, team: Str, is_rehearsal: Bool = false) -> ignorable Bool {
  timekeeper.read_clock()
  started = timekeeper.now
  saves.tests.change(it => {
    if it.under_way is not none { return false }
    it.begun += 1
    name: Text = if team.is_blank() { "Team {it.begun}" } else { team.trim() }
    booking = Booking { id: it.begun, team: name, hunt: hunt.label(), is_rehearsal }
    it.under_way = Playtest.begin(booking, hunt.puzzles_to_test(), started)
    it.under_way is not none
  })
}

// A note that's still being written goes in the report.
pub fn finish(id: Id) {
  saves.draft.read_again()
  timekeeper.read_clock()
  (time, note) = (timekeeper.now, draft.text)
  history.end(:finish)
  is_finished = saves.tests.change(it => {
    if it.under_way?.booking.id != id { return false }
    var playtest = it.under_way.take() else return false
    if not note.is_blank() { playtest.record(:note(note.trim()), time) }
    playtest.finish(time)
    it.finished.push(playtest)
    true
  })

  if is_finished { draft.set("") }
}

// Takes up a finished test again, unless another is under way.
pub fn reopen(id: Id) {
  saves.tests.change(it => {
    if it.under_way is not none { return }
    at = it.finished.find_where(playtest => playtest.booking.id == id) else return
    it.under_way = it.finished.remove(at)
  })
}

pub fn delete(id: Id) {
  saves.tests.change(it => it.finished.retain(playtest => playtest.booking.id != id))
}
