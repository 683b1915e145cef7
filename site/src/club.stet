// The book that's open, which is saved in the browser, and what the screens derive from it.
import locale
import time
import widgets/toasts
import ./calendar
import ./history
import ./rescue
import ./rules/book { Book }
import ./rules/forecast { forecast_of }
import ./rules/member { Member, MemberId }
import ./rules/progress { Progress, finished_on, progress_of }
import ./rules/refusal { Refusal }
import ./store { Saved }

pub data Standing { key id: MemberId, member: Member, progress: Progress, finished_on: time.Date? }

pub live book = store.saved.book
pub live is_sample = store.saved.is_sample
pub live ridge = @book.ridge
pub live extent = @ridge.extent()

pub live can_record = @extent is not none and not @book.members.is_empty()

// Every member, in the order of their names.
pub live standings = standings_in(@book)

pub live active_members = @standings.filter(it => not it.member.is_resting).map(it => it.id)

pub live forecast = forecast_of(@book, calendar.current_date)
pub live has_counting_day = not @book.days.is_empty() and not @forecast.counting_days().is_empty()

fn standings_in(club: Book) -> List<Standing> {
  var all = club.members.map((id, member) => Standing {
    id,
    member,
    progress: progress_of(club, id),
    finished_on: finished_on(club, id),
  })

  locale.sort_by(edit all, standing => standing.member.name)
  all
}

pub fn standing_of(id: MemberId) -> Standing? {
  @standings.first_where(standing => standing.id == id)
}

// Changes the book as one step that can be undone, and tells the secretary what was done.
pub fn change<E>(summary: Str, make_change: pure fn(edit Book) fails E) fails E {
  save(summary, saved => make_change(edit saved.book))
}

// A form writes all of an entry's fields. So if the entry is no longer as the form found it, going
// on would undo someone's work. Its id may even be another's by now, after Undo or a restore.
pub fn check_unchanged<T: Equal>(was: read T?, now: read T?) {
  if now is none { fail Refusal.gone }
  if now != was { fail Refusal.changed }
}

pub fn replace_book(summary: Str, replacement: Book) {
  save(summary, saved => saved = Saved { book: replacement })
}

// Takes in whatever happened while this tab was asleep. Another tab's work clears the history.
pub fn catch_up() {
  calendar.update_date()
  store.read_again()
  rescue.read_again()
}

// The change is made to the newest saved book, so it can't erase what another tab has just written.
fn save<E>(summary: Str, make_change: pure fn(edit Saved) fails E) fails E {
  catch_up()
  before = copy store.saved
  store.write(saved => make_change(edit saved))
  history.record(before, summary)
  is_stored = store.ensure_written()
  announce(summary, :success, is_stored)
}

pub fn undo_change() {
  catch_up()
  if history.step_back(store.saved) is some(step) { go_to(step.saved, "Undone: {step.summary}") }
}

pub fn redo_change() {
  catch_up()
  if history.step_forward(store.saved) is some(step) { go_to(step.saved, "Redone: {step.summary}") }
}

fn go_to(version: Saved, summary: Str) {
  store.write(saved => saved = copy version)
  is_stored = store.ensure_written()
  announce(summary, :info, is_stored)
}

// The lasting notice of a failed save is at the top of the page, which may be out of sight.
fn announce(summary: Str, kind: toasts.Kind, is_stored: Bool) {
  if is_stored {
    toasts.show(summary, kind)
  } else {
    toasts.show("That couldn't be saved on this device.", kind: :error)
  }
}
