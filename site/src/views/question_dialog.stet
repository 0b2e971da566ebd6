// The frame of each question in `questions`. Those aren't a `dialog.confirm`, since their times go
// on growing, and another tab's change can withdraw them.
import widgets/dialog

// The button that declines comes first and so has the focus, where Enter does no harm.
pub view QuestionDialog(
  heading: Str,
  decline: Str,
  children: view(),
  answers: view(),
  label: Str? = none,
  on.decline,
) {
  <dialog.AlertDialog aria-label={label else heading} on.close={on.decline()}>
    <div class="stack">
      <h2>{heading}</h2>
      children()
    </div>
    <footer>
      <button on.click={on.decline()}>{decline}</button>
      answers()
    </footer>
  </dialog.AlertDialog>
}
