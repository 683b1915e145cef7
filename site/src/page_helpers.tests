// Helpers for tests of the page.
import json
import test_tabs { BrowserTab, css, in_row, open_tab }
import ./club { Saved }
import ./rules/book { Book }

pub fn open_with(book: Book, address: Str) -> BrowserTab {
  tab = open_tab("/")
  tab.store(:unsent, "book", json.encode(Saved { book }))
  tab.visit(address)
  tab
}

// Saves a book as another tab would. A tab that's asleep doesn't hear of it.
pub fn save_elsewhere(tab: BrowserTab, book: Book, is_heard: Bool = true) {
  tab.store(:unsent, "book", json.encode(Saved { book }), is_heard)
}

// The title and the details of what the page is asking, if it's asking anything.
pub fn question(tab: BrowserTab) -> Text? {
  parts = tab.texts(css("dialog.confirm :is(h2, p)"))
  if parts.is_empty() { none } else { parts.join(" ") }
}

pub fn agree(tab: BrowserTab) { tab.click(css(".confirm-buttons .danger")) }

pub fn decline(tab: BrowserTab) { tab.click(css(".confirm-buttons button:not(.danger)")) }

pub fn stored_book(tab: BrowserTab) -> Book {
  json.try_decode<Saved>(tab.stored(:unsent, "book") else "")?.book else panic("no book is stored")
}

// Each planned day's date, route and heading.
pub fn days(tab: BrowserTab) -> List<Text> {
  parts = tab.texts(css(".trip :is(.date, h2, .score strong)"))
  parts.chunks(3).map(day => day.join(" | ").cut_text(", ").1 else "")
}

pub fn outlooks(tab: BrowserTab) -> List<Text> { tab.texts(css(".outlooks li")) }

// What the day on this route says of each member.
pub fn people(tab: BrowserTab, route: Str) -> List<Text> {
  tab.texts(in_row(route, css(".people :is(li, p)")))
}
