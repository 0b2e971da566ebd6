// What can be done with a report.
import icons { Icon }
import router
import widgets/dialog
import widgets/menus
import widgets/toasts
import ../desk
import ../playtest { Booking, Playtest }
import ../puzzle { Id }
import ../report
import ../shelf

pub view ReportActions(playtest: Playtest) {
  <div class="row actions">
    if shelf.finished.any(it => it.booking == playtest.booking) {
      <menus.Menu class="ghost icon" aria-label="More">
        view label() { <Icon name={icons.ellipsis}/> }
        <menus.MenuItem on.click={reopen(playtest.booking.id)}>
          "Carry on with this test"
        </menus.MenuItem>
        <menus.MenuItem on.click={delete(playtest.booking)}>"Delete this report…"</menus.MenuItem>
      </menus.Menu>
    }
    <button class="ghost" on.click={Window.print()}><Icon name={icons.printer}/>"Print"</button>
    <button class="primary" on.click={copy_text(report.as_text(playtest))}>
      <Icon name={icons.clipboard}/>"Copy as text"
    </button>
  </div>
}

action copy_text(text: Text) {
  skip if running

  if await Clipboard.write(text) {
    toasts.show("Copied, ready to paste to the author.", kind: :success)
  } else {
    toasts.show("This browser wouldn’t copy it. Try Print instead.", kind: :error)
  }
}

fn reopen(id: Id) {
  if desk.under_way is some(other) {
    return toasts.show("Finish the test with {other.booking.team} first.", kind: :warning)
  }

  shelf.reopen(id)
  router.push("?screen=moderate")
}

action delete(booking: Booking) {
  skip if running

  if await dialog.confirm(
    "Delete the report on {booking.team}?",
    accept: "Delete",
    is_destructive: true,
  ) {
    shelf.delete(booking.id)
    router.replace("?screen=reports")
  }
}
