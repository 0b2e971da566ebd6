// Saves to a slot, and remembers where it had got to if that fails. The slot then holds this tab's
// work, and by itself can't save again once another tab has.
import json { Json }
import storage
import ./fork { Fork, new_damage }
import ./set_aside

pub helper saver<T: Json + Copy + Owned>(
  key: Str,
  slot: storage.slot<T>,
  default: T,
  from_text: fn(Str) -> T?,
) {
  var base: Text? = none
  var known_damage = List<Text>()

  fn mark_base() {
    (@base, @known_damage) = (Storage.get(:unsent, key), set_aside.read_texts())
  }

  // Another tab's save moves damaged text out of the slot, which then looks whole.
  pub fn newly_set_aside() -> List<Text> { new_damage(@known_damage, set_aside.read_texts()) }

  fn value_of(text: Str?) -> T { from_text(text else return default) else default }

  pub fn change<R: Owned>(make_change: pure fn(edit T) -> R) -> R {
    had_failed = slot.has_failed
    outcome = slot.change(make_change)
    if slot.has_failed and not had_failed { mark_base() }
    outcome
  }

  // If another tab has saved meanwhile, this saves nothing, and returns what has to be settled.
  pub fn try_again() -> Fork<T>? {
    if not slot.has_failed { return none }
    stored = Storage.get(:unsent, key)
    if stored == @base {
      slot.change(_ => {})
      return none
    }

    // If the storage has been emptied, that isn't another tab's work.
    before = value_of(@base)
    Fork {
      base: before,
      mine: slot.value,
      theirs: if stored is none { before } else { value_of(stored) },
    }
  }

  // Saves a value that takes in what's stored. If there's still no room, it's this tab's work now.
  pub fn settle(value: T) {
    mark_base()
    slot.set(value)
  }
}
