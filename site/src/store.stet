// The book as the browser keeps it.
import json { Json }
import storage
import ./history
import ./rules/book { Book }
import ./sample { sample_book }

pub data Saved { book: Book, is_sample: Bool = false }
pub Saved is Json

pub const book_key = "book"

// The book holds years of work, so it's kept in the area that outlasts a browser's crash.
live slot = storage.slot(
  book_key,
  Saved { book: sample_book(), is_sample: true },
  area: :unsent,
  shows_notice: false,
  on.outside_change: history.clear(),
)

// What this tab shows, which has any changes that the browser wouldn't store.
pub live saved = @slot.value

pub live has_book = @slot.found is not none
pub live is_unreadable = @slot.is_unreadable
pub live is_unsaved = @slot.has_failed

pub fn read_again() { @slot.read_again() }

// Unlike the slot's `set`, this won't write over a save that this tab hasn't taken in.
pub fn write<E>(make_change: pure fn(edit Saved) fails E) fails E {
  @slot.change(it => make_change(edit it))
}

// Returns whether the latest write is in the browser. The slot skips a book that's the same as the
// last that it stored or read, whatever the browser has by now, so only reading it back can tell.
pub fn ensure_written() -> Bool {
  meant = copy @saved
  read_again()
  if @is_unreadable { write_over_damage(meant) }
  not @is_unsaved and not @is_unreadable and @slot.found == meant
}

// Even `set` skips a value that's the same. So a harmless difference goes first, for which the slot
// sets the damaged text aside.
fn write_over_damage(meant: Saved) {
  write(it => it = Saved { ..meant, is_sample: not meant.is_sample })
  write(it => it = copy meant)
}
