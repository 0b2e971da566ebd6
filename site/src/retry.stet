// Try again, which saves this tab's work together with whatever another tab has saved meanwhile.
import ./desk
import ./fork { Side, merge_drafts }
import ./merge
import ./questions
import ./saved_hunt { hunt_clash, merge_hunts }
import ./saves
import ./timekeeper

pub fn save_all() {
  save_hunt()
  save_tests()
}

// This and `save_tests` return false if they put a question instead. An answer counts only for the
// clash that was shown.
pub fn save_hunt(answer: Side? = none) -> ignorable Bool {
  shown = questions.hunt_clash.withdraw()
  fork = saves.hunt.try_again() else return true
  if hunt_clash(fork) is some(found) and (answer is none or found != shown) {
    questions.hunt_clash.put(found)
    return false
  }

  saves.hunt.settle(merge_hunts(fork, answer else :mine))
  true
}

pub fn save_tests(answer: Side? = none) -> ignorable Bool {
  if saves.draft.try_again() is some(drafts) { saves.draft.settle(merge_drafts(drafts)) }
  shown = questions.test_clashes.withdraw()
  fork = saves.tests.try_again() else return true
  moved_damage = saves.tests.newly_set_aside()
  found = merge.clashes(fork, moved_damage: moved_damage)
  if not found.is_empty() and (answer is none or found != shown) {
    questions.test_clashes.put(found)
    return false
  }

  desk.hear_other_tab()
  saves.tests.settle(
    merge.merge(fork, answer else :mine, timekeeper.now, moved_damage: moved_damage)
  )
  true
}
