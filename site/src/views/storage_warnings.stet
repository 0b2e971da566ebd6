// What the page says when the browser's storage lets it down.
import browser
import router
import widgets/dialog
import ../retry
import ../saves
import ./clash_question { ClashQuestion }

fn download() {
  Files.download(File([saves.damaged_texts.join("\n\n")], "Unreadable text.txt"))
}

// A yes counts only for the text that was on offer when she was asked.
action discard() {
  skip if running

  texts = copy saves.damaged_texts
  if await dialog.confirm(
    "Discard the text that can’t be read?",
    detail: "Download it first if you want to keep it. Everything that’s shown stays.",
    accept: "Discard",
    is_destructive: true,
  ) {
    saves.discard(texts)
  }
}

pub view StorageWarnings() {
  live leaving = router.hold_before_leaving(saves.has_failed, "Leave without saving?")

  // Only closing or reloading the tab loses anything, so a move to another screen goes ahead.
  task allow_other_screens {
    run while @leaving.is_held

    @leaving.go_on()
  }

  if not saves.damaged_texts.is_empty() {
    <p class="alert warning" role="alert">
      "Some of what this browser had saved can’t be read, so it isn’t shown. "
      <button class="link" on.click={download()}>"Download the text"</button>
      <button class="link" on.click={discard()}>"Discard the text…"</button>
    </p>
  }
  if saves.has_failed {
    <p class="alert warning" role="alert">
      "Your latest work isn’t saved, and will be lost if this tab is closed. This browser’s storage may be full, and deleting an old report would make room. "
      if not saves.damaged_texts.is_empty() { "So would discarding the text that can’t be read. " }
      <button class="link" on.click={retry.save_all()}>"Try again"</button>
    </p>
    <ClashQuestion/>
  }
}
