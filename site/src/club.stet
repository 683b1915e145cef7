// The book that's open, which is saved in the browser, and what the screens derive from it.
import json { Json }
import locale
import storage
import time
import widgets/toasts
import ./calendar
import ./damage
import ./history
import ./rules/book { Book }
import ./rules/forecast { forecast_of }
import ./rules/member { Member, MemberId }
import ./rules/progress { Progress, finished_on, progress_of }
import ./rules/refusal { Refusal }
import ./sample { sample_book }

pub data Saved { book: Book, is_sample: Bool = false }
pub Saved is Json

pub data Standing { key id: MemberId, member: Member, progress: Progress, finished_on: time.Date? }

const storage_key = "book"

// If the stored book can't be read, its slot moves it here at the next save.
const set_aside_key = "book.unread"

// The book holds years of work, so it's kept in the area that outlasts a browser's crash.
live store = storage.slot(
  storage_key,
  Saved { book: sample_book(), is_sample: true },
  area: :unsent,
  shows_notice: false,
  on.outside_change: history.clear(),
)

live stored_text = storage.slot(storage_key, "", from_text: as_it_is, area: :unsent)
live set_aside = storage.slot(set_aside_key, "", from_text: as_it_is, area: :unsent)

fn as_it_is(text: Str) -> Text? { text }

pub live book = @store.value.book
pub live is_sample = @store.value.is_sample
pub live has_entries = @store.found is not none
pub live is_unreadable = @store.is_unreadable
pub live has_set_aside = @set_aside.found is not none

pub live why_unreadable =
  damage.reason_for(if @is_unreadable { @stored_text.value } else { @set_aside.value })

pub live is_unsaved = @store.has_failed
pub live ridge = @book.ridge
pub live extent = @ridge.extent()

pub live can_record = @extent is not none and not @book.members.is_empty()

// Every member, in the order of their names.
pub live standings = standings_in(@book)

pub live active_members = @standings.filter(it => not it.member.is_resting).map(it => it.id)

pub live forecast = forecast_of(@book, calendar.current_date)
pub live has_counting_day = not @book.days.is_empty() and not @forecast.counting_days().is_empty()

fn standings_in(club: Book) -> List<Standing> {
  var all = club.members.map((id, member) => Standing {
    id,
    member,
    progress: progress_of(club, id),
    finished_on: finished_on(club, id),
  })

  locale.sort_by(edit all, standing => standing.member.name)
  all
}

pub fn standing_of(id: MemberId) -> Standing? {
  @standings.first_where(standing => standing.id == id)
}

// Changes the book as one step that can be undone, and tells the secretary what was done.
pub fn change<E>(summary: Str, make_change: pure fn(edit Book) fails E) fails E {
  save(summary, saved => make_change(edit saved.book))
}

// A form writes all of an entry's fields. So if the entry is no longer as the form found it, going
// on would undo someone's work. Its id may even be another's by now, after Undo or a restore.
pub fn check_unchanged<T: Equal>(was: read T?, now: read T?) {
  if now is none { fail Refusal.gone }
  if now != was { fail Refusal.changed }
}

pub fn replace_book(summary: Str, replacement: Book) {
  save(summary, saved => saved = Saved { book: replacement })
}

// The book that couldn't be read, just as the browser had it.
pub fn unreadable_text() -> Text {
  Storage.get(:unsent, if @is_unreadable { storage_key } else { set_aside_key }) else ""
}

pub fn discard_set_aside() { _ = Storage.set(:unsent, set_aside_key, none) }

// Takes in whatever happened while this tab was asleep.
pub fn read_again() {
  calendar.update_date()
  @store.read_again()
  @stored_text.read_again()
}

// The change is made to the newest saved book, so it can't erase what another tab has just written.
fn save<E>(summary: Str, make_change: pure fn(edit Saved) fails E) fails E {
  read_again()
  before = copy @store.value
  @store.change(saved => make_change(edit saved))
  history.record(before, summary)
  finish_change(summary, :success)
}

// The slot writes nothing for a book that's the same as the last that it stored or read, whatever
// the browser has by now. So a change is only said to be done once it has been read back.
fn finish_change(summary: Str, kind: toasts.Kind) {
  meant = copy @store.value
  read_again()
  if @is_unreadable { store_over_damage(meant) }

  // The lasting notice of a failed save is at the top of the page, which may be out of sight.
  if @is_unsaved or @is_unreadable or @store.found != meant {
    toasts.show("That couldn't be saved on this device.", kind: :error)
  } else {
    toasts.show(summary, kind)
  }
}

// Even `set` skips a value that's the same. So a harmless difference goes first, for which the slot
// sets the damaged text aside.
fn store_over_damage(meant: Saved) {
  @store.change(saved => saved = Saved { ..meant, is_sample: not meant.is_sample })
  @store.change(saved => saved = copy meant)
}

// A tab that was asleep may have missed another's work, and reading that clears the history.
pub fn undo_change() {
  read_again()
  if history.step_back(@store.value) is some(step) { go_to(step.saved, "Undone: {step.summary}") }
}

pub fn redo_change() {
  read_again()
  if history.step_forward(@store.value) is some(step) {
    go_to(step.saved, "Redone: {step.summary}")
  }
}

// Unlike `set`, `change` won't write over a save that this tab hasn't taken in.
fn go_to(version: Saved, notice: Str) {
  @store.change(saved => saved = copy version)
  finish_change(notice, :info)
}
