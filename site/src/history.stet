// The versions of the test under way that Undo and Redo can go to.
import extra/undo
import ./playtest { Playtest }
import ./questions

// An earlier version still knows when its clock was last read. So going back to it loses no time,
// and leaves things as if the mistake had never been made.
data Version { playtest: Playtest, made_by: Text }

pub table Direction | label: Str {
  undo              | "Undo"
  redo              | "Redo"
}

// An Undo or a Redo of the change with this name.
pub data Step { direction: Direction, change: Text, leads_to: Playtest }

var versions = undo.History<Version>.new(max_steps: 100)

pub var last_change = ""
pub live can_undo = @versions.can_undo()
pub live can_redo = @versions.can_redo()

pub fn record(take before: Playtest, change: Str) {
  @versions.record(Version { playtest: before, made_by: @last_change })
  @last_change = change
}

fn move(direction: Direction, edit version: Version) -> ignorable Bool {
  match direction {
    :undo => @versions.undo(edit version)
    :redo => @versions.redo(edit version)
  }
}

// Returns the version that it has gone to, or none if there's nowhere to go.
pub fn take_step(direction: Direction, take from: Playtest) -> Playtest? {
  var version = Version { playtest: from, made_by: @last_change }
  if not move(direction, edit version) { return none }
  @last_change = version.made_by
  version.playtest
}

// A history can only be looked into by taking a step, so this takes one and comes back.
pub fn look_ahead(direction: Direction, take from: Playtest) -> Step? {
  var version = Version { playtest: from, made_by: @last_change }
  if not move(direction, edit version) { return none }
  change = if direction == :undo { @last_change } else { version.made_by }
  step = Step { direction, change, leads_to: version.playtest }
  move(if direction == :undo { :redo } else { :undo }, edit version)
  step
}

pub fn end(cause: questions.Event) {
  @versions.clear()
  questions.withdraw_after(cause)
}
