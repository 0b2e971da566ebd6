// What the page says when the browser's storage lets it down.
import router
import ../desk
import ../plan

live is_unsaved = plan.is_unsaved or desk.is_unsaved

pub view StorageWarnings() {
  live leaving = router.hold_before_leaving(@is_unsaved, "Leave without saving?")

  // Only closing or reloading the tab loses anything, so a move to another screen goes ahead.
  task allow_other_screens {
    run while @leaving.is_held

    @leaving.go_on()
  }

  fn try_again() {
    plan.save_again()
    desk.save_again()
  }

  if plan.is_unreadable or desk.is_unreadable {
    <p class="alert warning" role="alert">
      "Some of what this browser had saved can’t be read, so it isn’t shown."
    </p>
  }
  if @is_unsaved {
    <p class="alert warning" role="alert">
      "Your latest work isn’t saved, and will be lost if this tab is closed. This browser’s storage may be full, and deleting an old report would make room. "
      <button class="link" on.click={try_again()}>"Try again"</button>
    </p>
  }
}
