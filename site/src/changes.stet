// Every change to the book, from catching up with other tabs to telling the secretary.
import widgets/toasts
import ./calendar
import ./history
import ./rescue
import ./rules/book { Book }
import ./rules/refusal { Refusal }
import ./store { Saved }

// Changes the book as one step that can be undone, and tells the secretary what was done.
pub fn make<E>(summary: Str, make_change: pure fn(edit Book) fails E) fails E {
  save(summary, saved => make_change(edit saved.book))
}

// A form writes all of an entry's fields. So if the entry is no longer as the form found it, going
// on would undo someone's work. Its id may even be another's by now, after Undo or a restore.
pub fn check_unchanged<T: Equal>(was: read T?, now: read T?) {
  if now is none { fail Refusal.gone }
  if now != was { fail Refusal.changed }
}

pub fn replace_book(summary: Str, replacement: Book) {
  save(summary, saved => saved = Saved { book: replacement })
}

// Takes in whatever happened while this tab was asleep. Another tab's work clears the history.
pub fn catch_up() {
  calendar.update_date()
  store.read_again()
  rescue.read_again()
}

// The change is made to the newest saved book, so it can't erase what another tab has just written.
fn save<E>(summary: Str, make_change: pure fn(edit Saved) fails E) fails E {
  catch_up()
  before = copy store.saved
  store.write(saved => make_change(edit saved))
  history.record(before, summary)
  is_stored = store.ensure_written()
  announce(summary, :success, is_stored)
}

pub fn undo() {
  catch_up()
  if history.step_back(store.saved) is some(step) { go_to(step.saved, "Undone: {step.summary}") }
}

pub fn redo() {
  catch_up()
  if history.step_forward(store.saved) is some(step) { go_to(step.saved, "Redone: {step.summary}") }
}

fn go_to(version: Saved, summary: Str) {
  store.write(saved => saved = copy version)
  is_stored = store.ensure_written()
  announce(summary, :info, is_stored)
}

// The lasting notice of a failed save is at the top of the page, which may be out of sight.
fn announce(summary: Str, kind: toasts.Kind, is_stored: Bool) {
  if is_stored {
    toasts.show(summary, kind)
  } else {
    toasts.show("That couldn't be saved on this device.", kind: :error)
  }
}
