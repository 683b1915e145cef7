// Helpers for tests of the page. Whatever two test files both need goes here.
import json
import test_tabs { BrowserTab, css, in_row, open_tab, role }
import ./rules/book { Book }
import ./store { Saved }

pub fn open_with(book: Book, address: Str) -> BrowserTab {
  tab = open_tab("/")
  save_elsewhere(tab, book)
  tab.visit(address)
  tab
}

// Writes where the book is stored, as another tab would. A tab that's asleep doesn't hear of it.
pub fn store_text(tab: BrowserTab, text: Text?, is_heard: Bool = true) {
  tab.store(:unsent, "book", text, is_heard)
}

pub fn save_elsewhere(tab: BrowserTab, book: Book, is_heard: Bool = true) {
  store_text(tab, json.encode(Saved { book }), is_heard)
}

pub fn stored_text(tab: BrowserTab) -> Text { tab.stored(:unsent, "book") else "" }

pub fn stored_book(tab: BrowserTab) -> Book {
  json.try_decode<Saved>(stored_text(tab))?.book else panic("no book is stored")
}

pub const cut_off_book = `{"book": {"title": "Cut off`

// The title and the details of what the page is asking, if it's asking anything.
pub fn question(tab: BrowserTab) -> Text? {
  parts = tab.texts(css("dialog.confirm :is(h2, p)"))
  if parts.is_empty() { none } else { parts.join(" ") }
}

pub fn agree(tab: BrowserTab) { tab.click(css(".confirm-buttons .danger")) }

pub fn decline(tab: BrowserTab) { tab.click(css(".confirm-buttons button:not(.danger)")) }

// Presses Save. If that's refused, it cancels the form and returns the refusal.
pub fn save_or_cancel(tab: BrowserTab) -> Text? {
  tab.click("Save")
  refusal = tab.texts(css("form .alert")).first()
  if refusal is not none { tab.click("Cancel") }
  refusal
}

pub fn choose(tab: BrowserTab, item: Str) {
  tab.click("Book")
  tab.click(item)
}

pub fn restore(tab: BrowserTab, contents: [u8]) {
  tab.add_file("backup.json", "application/json", contents)
  tab.type(css("input[type=file]"), "backup.json")
}

// Fills in the form that asks for it, which is open already.
pub fn save_club_name(tab: BrowserTab, title: Str) {
  tab.type("The club's name", title)
  tab.click("Save")
}

pub fn rename_club(tab: BrowserTab, title: Str) {
  choose(tab, "Rename the club")
  save_club_name(tab, title)
}

pub fn start_new_book(tab: BrowserTab, title: Str) {
  choose(tab, "Start a new book")
  save_club_name(tab, title)
}

pub fn add_member(tab: BrowserTab, name: Str) {
  tab.click("Add a member")
  tab.type("Name", name)
  tab.click("Save")
}

pub fn choose_away(tab: BrowserTab, name: Str) {
  tab.type("Who'll be away", name)
  tab.click(role(:option, name))
  tab.focus("Date")
}

pub fn mark_away(tab: BrowserTab, date: Str, name: Str) {
  tab.click("Edit {date}")
  choose_away(tab, name)
  tab.click("Save")
}

pub fn start_filling(tab: BrowserTab, first: Str, weeks: Int, count: Int) {
  tab.click("Fill dates")
  tab.type("First date", first)
  tab.type("Weeks apart", "{weeks}")
  tab.type("Number of dates", "{count}")
}

pub fn fill_dates(tab: BrowserTab, first: Str, weeks: Int, count: Int) {
  start_filling(tab, first, weeks, count)
  tab.click("Save")
}

pub fn start_postponing(tab: BrowserTab, day: Str, new_date: Str) {
  tab.click("Postpone {day}")
  tab.type("New date", new_date)
}

// Returns the refusal, if there is one.
pub fn postpone_to(tab: BrowserTab, day: Str, new_date: Str) -> Text? {
  start_postponing(tab, day, new_date)
  save_or_cancel(tab)
}

// Each planned day's date, route and heading.
pub fn days(tab: BrowserTab) -> List<Text> {
  parts = tab.texts(css(".trip :is(.date, h2, .score strong)"))
  parts.chunks(3).map(day => day.join(" | ").cut_text(", ").1 else "")
}

pub fn outlooks(tab: BrowserTab) -> List<Text> { tab.texts(css(".outlooks li")) }

// What the day on this route says of each member.
pub fn people(tab: BrowserTab, route: Str) -> List<Text> {
  tab.texts(in_row(route, css(".people :is(li, p)")))
}

// What `days` and `outlooks` give for `club_with_programme`.
pub const three_days: List<Text> = [
  "March 13, 2027 | Saddle → Temple | Closes 1 gap",
  "April 10, 2027 | Pine → Saddle | Closes 1 gap",
  "May 8, 2027 | Pine → Gate | Closes 1 gap",
]

pub const three_finishes: List<Text> = [
  "Ann Would finish on March 13, 2027",
  "Bo Would finish on April 10, 2027",
  "Cy Would finish on May 8, 2027",
]

pub fn everyone_left_with(gaps: Str) -> List<Text> {
  ["Ann", "Bo", "Cy"].map(name => "{name} Would be left with {gaps}")
}
