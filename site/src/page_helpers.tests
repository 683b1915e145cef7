// Helpers for tests of the page.
import json
import test_tabs { BrowserTab, open_tab }
import ./club { Saved }
import ./rules/book { Book }

pub fn open_with(book: Book, address: Str) -> BrowserTab {
  tab = open_tab("/")
  tab.store(:unsent, "book", json.encode(Saved { book }))
  tab.visit(address)
  tab
}
