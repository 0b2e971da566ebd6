// All that the page keeps in the browser: the hunt, the tests, the note that's being written, and
// any damaged text.
import storage
import ./desk
import ./playtests { Playtests }
import ./saved_hunt { SavedHunt }
import ./saver { saver }
import ./set_aside

// `saver` doesn't make its own slot, since Stet's check of saved types can only follow a slot whose
// key is a constant.
const hunt_key = "hunt"
const tests_key = "playtests"
const draft_key = "draft"

live hunt_slot = storage.slot(
  hunt_key,
  SavedHunt.at_first(),
  from_text: text => some(SavedHunt.from_text(text)),
  area: :unsent,
)

live tests_slot = storage.slot(
  tests_key,
  Playtests.at_first(),
  from_text: text => some(Playtests.from_text(text)),
  area: :unsent,
  on.outside_change: desk.hear_other_tab(),
)

// The note is saved apart from the tests, since it changes at every key.
live draft_slot = storage.slot<Text>(draft_key, "", area: :unsent)

pub live hunt = saver(hunt_key, @hunt_slot)
pub live tests = saver(tests_key, @tests_slot)
pub live draft = saver(draft_key, @draft_slot)

pub live has_failed = @hunt.has_failed or @tests.has_failed or @draft.has_failed

// Damaged text stays in the save that it came from until a change finds room to set it aside. Other
// modules needn't know where it has got to.
pub live damaged_texts = set_aside.texts
  + (@hunt.damaged_texts + @tests.damaged_texts).filter(it => not set_aside.texts.has(it))

pub fn discard(texts: [Text]) {
  set_aside.discard(texts)
  @hunt.discard(texts)
  @tests.discard(texts)
}
