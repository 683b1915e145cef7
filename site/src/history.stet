// The versions of the book that Undo and Redo go between.
import extra/undo
import ./store { Saved }

// Each version remembers the change that made it, so that Undo can say what it took back.
data Version { saved: Saved, summary: Text }

// The book to go to, and the summary of the change that's being undone or redone.
pub data Step { saved: Saved, summary: Text }

var versions = undo.History<Version>.new(max_steps: 50)
var latest_summary = ""
var is_held = false

pub live can_undo = @versions.can_undo() and not @is_held
pub live can_redo = @versions.can_redo() and not @is_held

// Beside unsaved entries, Undo looks as if it's for them, but it would take back a saved change.
pub fn set_held(should_hold: Bool) { @is_held = should_hold }

pub fn record(before: Saved, summary: Str) {
  @versions.record(Version { saved: before, summary: @latest_summary })
  @latest_summary = summary
}

pub fn clear() { @versions.clear() }

pub fn step_back(present: Saved) -> Step? {
  var version = Version { saved: present, summary: @latest_summary }
  if not @versions.undo(edit version) { return none }
  undone = copy @latest_summary
  @latest_summary = version.summary
  Step { saved: version.saved, summary: undone }
}

pub fn step_forward(present: Saved) -> Step? {
  var version = Version { saved: present, summary: @latest_summary }
  if not @versions.redo(edit version) { return none }
  @latest_summary = version.summary
  Step { saved: version.saved, summary: version.summary }
}
