// Passing a hunt around as a file, and starting over with another.
import browser
import icons { Icon }
import uploads
import widgets/menus
import widgets/toasts
import ../hunt { Hunt }
import ../plan
import ../sample { sample_hunt }
import ../saves

pub view HuntFiles() {
  <div class="row">
    <menus.Menu class="ghost">
      view label() { <Icon name={icons.file_plus}/>"New" }
      <menus.MenuItem on.click={switch_to(Hunt {})}>"An empty hunt"</menus.MenuItem>
      <menus.MenuItem on.click={switch_to(sample_hunt())}>"The sample hunt"</menus.MenuItem>
    </menus.Menu>
    <uploads.FileButton
      class="ghost"
      accept=".json"
      multiple={false}
      on.files={for file in value { open_file(file) }}
    >
      <Icon name={icons.folder_open}/>"Open"
    </uploads.FileButton>
    <button on.click={Files.download(File([plan.hunt.to_file()], "{plan.hunt.label()}.json"))}>
      <Icon name={icons.download}/>"Download"
    </button>
  </div>
}

action open_file(file: File) {
  skip if running

  text = await Files.read_text(file) else return refuse("it isn’t text")
  opened = Hunt.from_file(text) catch e { return refuse(e.reason) }
  switch_to(opened)
}

fn refuse(reason: Str) {
  toasts.show("That file can’t be opened as a hunt: {reason}.", kind: :error, duration: 0s)
}

action switch_to(hunt: Hunt) {
  skip if running

  saves.hunt.read_again()
  has_own_work = plan.hunt != sample_hunt() and plan.hunt != Hunt {}
  if has_own_work {
    question = "Replace {plan.hunt.label()}?"
    detail = "This browser holds one hunt at a time, so download this one first if you want to keep it. Your reports stay."
    if not await plan.confirm(question, detail, "Replace") { return }
  }

  plan.change(it => it = copy hunt)
}
