// A stored book that couldn't be read, which is kept so that it can be mended and restored.
import storage
import ./damage
import ./store

// The book's slot moves it here at the next save.
const set_aside_key = "book.unread"

live in_place = storage.slot(store.book_key, "", from_text: as_it_is, area: :unsent)
live set_aside = storage.slot(set_aside_key, "", from_text: as_it_is, area: :unsent)

fn as_it_is(text: Str) -> Text? { text }

// Only one is on offer, and one that's still in the book's place comes first.
live damaged_text = if store.is_unreadable { @in_place.value } else { @set_aside.value }

pub live why_unreadable = damage.reason_for(@damaged_text)
pub live has_set_aside = @set_aside.found is not none

pub fn read_again() { @in_place.read_again() }

// Just as the browser has it now, even if this tab has been asleep.
pub fn newest_damaged_text() -> Text {
  read_again()
  @set_aside.read_again()
  @damaged_text
}

pub fn discard_set_aside() { _ = Storage.set(:unsent, set_aside_key, none) }
