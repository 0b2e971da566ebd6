// The note that the moderator is writing.
import ./desk
import ./saves

pub live text = saves.draft.value

pub fn set(typed: Str) { saves.draft.change(it => it = typed) }

// Returns false if the note is blank, or was turned down and is still here.
pub fn add_to_test() -> Bool {
  if @text.is_blank() or not desk.add_note(@text.trim()) { return false }
  set("")
  true
}
