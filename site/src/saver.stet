// Saves to a slot, and remembers where it had got to if that fails. The slot then holds this tab's
// work, and by itself can't save again once another tab has.
import json { Json }
import storage
import ./fork { Fork, new_damage }
import ./savable { Savable }
import ./set_aside

pub helper saver<T: Json + Savable + Copy + Owned>(key: Str, slot: storage.slot<T>) {
  pub live value = slot.value
  pub live has_failed = slot.has_failed
  pub live damaged_texts = slot.value.damaged_texts()

  // What was stored, and what had been set aside, when this tab's saves began to fail.
  var base: Text? = none
  var known_damage = List<Text>()

  fn mark_base() {
    (@base, @known_damage) = (Storage.get(:unsent, key), set_aside.read_texts())
  }

  fn save<R: Owned>(make_change: pure fn(edit T) -> R) -> R {
    had_failed = slot.has_failed
    outcome = slot.change(make_change)
    if slot.has_failed and not had_failed { mark_base() }
    outcome
  }

  // Each change also moves out any damaged text that there's room to set aside.
  pub fn change<R: Owned>(make_change: pure fn(edit T) -> R) -> R {
    moved = set_aside.keep(@damaged_texts)
    save(it => {
      it.drop_damaged(moved)
      make_change(edit it)
    })
  }

  pub fn discard(texts: [Text]) {
    if not @damaged_texts.is_empty() { save(it => it.drop_damaged(texts)) }
  }

  // A tab that has been asleep may not have heard of another's save.
  pub fn read_again() { slot.read_again() }

  // If another tab has saved meanwhile, this saves nothing, and returns what has to be settled.
  pub fn try_again() -> Fork<T>? {
    if not slot.has_failed { return none }
    stored = Storage.get(:unsent, key)
    if stored == @base {
      slot.change(_ => {})
      return none
    }

    // If the storage has been emptied, that isn't another tab's work.
    before = if @base is some(text) { T.from_text(text) } else { T.at_first() }
    Fork {
      base: before,
      mine: slot.value,
      theirs: if stored is some(text) { T.from_text(text) } else { before },
    }
  }

  // Another tab's save moves damaged text out of the slot, which then looks whole.
  pub fn newly_set_aside() -> List<Text> { new_damage(@known_damage, set_aside.read_texts()) }

  // Saves a value that takes in what's stored. If there's still no room, it's this tab's work now.
  pub fn settle(value: T) {
    mark_base()
    slot.set(value)
  }
}
