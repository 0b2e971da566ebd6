// How a test stands, in a word for the panel, and in a line for the browser's tab and the header.
import ./playtest { Playtest }
import ./review
import ./wording { clock }

pub const reminder = "Still doing legwork?"

pub table Mood | label: Str {
  unstarted    | "Not started"
  working      | "Working"
  legwork      | "Legwork"
  stuck        | "Stuck"
  paused       | "Clock stopped"
  solved       | "Solved"
}

pub fn mood_of(playtest: Playtest) -> Mood {
  attempt = playtest.attempt()
  if attempt.is_solved { return :solved }
  if not playtest.is_running {
    return if attempt.elapsed == 0 { :unstarted } else { :paused }
  }

  if attempt.open_spell() is not none { return :legwork }
  if review.is_stuck_at(attempt, attempt.elapsed) { :stuck } else { :working }
}

// The browser's tab shows the countdown, for a moderator who is on a call in another one.
pub fn headline(playtest: Playtest) -> Text {
  attempt = playtest.attempt()
  if attempt.needs_reminder() { return reminder }
  if not playtest.is_running { return mood_of(playtest).label }
  if attempt.open_spell() is some(spell) {
    return "Legwork for {clock(spell.length_at(attempt.elapsed))}"
  }

  if attempt.offer() is not none { return "Hint due" }
  next = attempt.next_hint() else return "No hint to give"
  "{clock(next.due - attempt.elapsed)} to the next hint"
}
