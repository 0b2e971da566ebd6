// What has happened on a puzzle, and a field for the moderator's notes.
import ../attempt { Attempt }
import ../diary
import ../draft
import ./diary_list { DiaryList }

pub view Notebook(attempt: Attempt) {
  fn add_note() {
    // Leaving the field hands the keys back to the shortcuts.
    if draft.add_to_test() { Window.focus("notebook") }
  }

  <section id="notebook" tabindex="-1" class="leaf" aria-label="Notes">
    <form on.submit={add_note()}>
      <input
        id="note"
        aria-label="Note for the author"
        placeholder="A red herring, a groan, a good guess…"
        autocomplete="off"
        value={draft.text}
        on.input={draft.set(value)}
      />
      <button disabled={draft.text.is_blank()}>"Add note"</button>
    </form>
    <DiaryList entries={diary.entries(attempt).reversed()}/>
  </section>
}
