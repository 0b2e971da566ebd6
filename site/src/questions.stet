// The questions that are waiting for an answer, and what withdraws them. More than one can wait,
// since Back leaves a screen without answering, and Try again may ask about the hunt and the tests.
import ./doubt { Doubt }
import ./fork { Clash }
import ./history { Step }
import ./hunt { Hunt }
import ./merge { Entry }
import ./playtest { Act }

pub helper question<T: Copy + Owned>() {
  // What's being asked about, or none if nothing is.
  pub var subject: T? = none

  pub fn put(take subject: T) { @subject = subject }

  // Returns what was being asked about.
  pub fn withdraw() -> ignorable T? { @subject.take() }
}

pub data HeldPress { act: Act, doubt: Doubt }

pub live press = question<HeldPress>()
pub live undo = question<Step>()
pub live hunt_clash = question<Clash<Hunt>>()
pub live test_clashes = question<List<Clash<Entry?>>>()

// No event withdraws a question about a clash, since Try again looks for the clash afresh when it's
// answered.
pub table Event         | withdraws_press: Bool | withdraws_undo: Bool {
  change_in_this_tab    | true                  | true
  change_in_another_tab | true                  | true
  clock_set_back        | false                 | true
  finish                | false                 | true
}

pub fn withdraw_after(event: Event) {
  if event.withdraws_press { @press.withdraw() }
  if event.withdraws_undo { @undo.withdraw() }
}
