// What has happened on a puzzle, and a field for the moderator's notes.
import ../attempt { Attempt }
import ../diary
import ../draft
import ../wording { clock }

pub view Notebook(attempt: Attempt) {
  fn add_note() {
    // Leaving the field hands the keys back to the shortcuts.
    if draft.add_to_test() { Window.focus("notebook") }
  }

  <section id="notebook" tabindex="-1" class="leaf" aria-label="Notes">
    <form on.submit={add_note()}>
      <input
        id="note"
        aria-label="Note for the author"
        placeholder="A red herring, a groan, a good guess…"
        autocomplete="off"
        value={draft.text}
        on.input={draft.set(value)}
      />
      <button disabled={draft.text.is_blank()}>"Add note"</button>
    </form>
    <Diary entries={diary.entries(attempt).reversed()}/>
  </section>
}

pub view Diary(entries: [diary.Entry]) {
  if entries.is_empty() { return }
  <ol class="diary">
    for i, entry in entries key i {
      <li class="is-{entry.kind.name}">
        <span class="when">"{clock(entry.at)} "</span><span>{entry.text}</span>
      </li>
    }
  </ol>
}
