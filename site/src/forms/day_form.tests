import test_tabs { BrowserTab, css, in_row, role }
import ../page_helpers {
  choose_away, days, open_with, outlooks, save_elsewhere, save_or_cancel, stored_book,
}
import ../rules/book_helpers { in_2027, plan, season, set_closed, set_seasons, today }
import ../rules/club_ids { bo, cy, gate_road, pine_path }
import ../rules/hill_club { club_with_march_seasons, club_with_programme, club_with_steps }

with test_tabs

const gate = "Gate road (at Gate)"
const pine = "Pine path (at Pine)"
const saddle = "Saddle path (at Saddle)"
const temple = "Temple steps (at Temple)"

fn start_a_day(tab: BrowserTab, date: Str, way_up: Str, way_down: Str) {
  tab.click("Add a day")
  tab.type("Date", date)
  tab.type("Way up", way_up)
  tab.type("Way down", way_down)
}

// Returns the refusal, if there is one.
fn add_day(tab: BrowserTab, date: Str, way_up: Str, way_down: Str) -> Text? {
  start_a_day(tab, date, way_up, way_down)
  save_or_cancel(tab)
}

test "a day is refused if it's shut, past or taken, or if it goes nowhere" {
  set_time_limit(120s)
  var book = club_with_steps()
  set_seasons(edit book, pine_path, [season((11, 15), (3, 13)), season((7, 1), (7, 1))])
  tab = open_with(book, "/programme")
  expect tab.is_visible("No days are planned yet.")
  for (date, in_words) in [
    ("2027-03-13", "March 13, 2027"), ("2027-07-01", "July 1, 2027"),
    ("2027-11-15", "November 15, 2027"), ("2028-02-29", "February 29, 2028"),
  ] {
    expect add_day(tab, date, pine, gate) == "Pine path is shut on {in_words}."
  }

  for date in ["2027-03-14", "2027-07-02", "2027-11-14"] {
    expect add_day(tab, date, pine, gate) is none
  }

  expect add_day(tab, "2027-02-28", saddle, temple)
    == "That date has passed. Choose today or a later date."
  expect add_day(tab, "2027-03-14", saddle, temple)
    == "Another day is already planned for that date."
  expect add_day(tab, "2027-03-01", saddle, temple) is none
  expect add_day(tab, "2027-08-01", gate, gate)
    == "The way up and the way down have to join the ridge at different waypoints."
  expect days(tab) == [
    "March 1, 2027 | Saddle → Temple | Closes 1 gap",
    "March 14, 2027 | Pine → Gate | Shortens 1 gap",
    "July 2, 2027 | Pine → Gate | Adds no new ridge",
    "November 14, 2027 | Pine → Gate | Adds no new ridge",
  ]
}

test "a day with both its trails shut names them, the way up first" {
  tab = open_with(club_with_march_seasons(), "/programme")
  expect add_day(tab, "2027-03-20", temple, saddle)
    == "Temple steps and Saddle path are shut on March 20, 2027."
}

test "a day with several faults is refused for one at a time" {
  tab = open_with(club_with_programme(), "/programme")
  start_a_day(tab, "2027-04-10", gate, gate)
  tab.type(away_field, "Zed")
  for (refusal, field, mended) in [
    (unpicked("Zed"), away_field, ""),
    ("Another day is already planned for that date.", "Date", "2027-04-17"),
    (
      "The way up and the way down have to join the ridge at different waypoints.",
      "Way down",
      pine,
    ),
  ] {
    tab.click("Save")
    expect tab.texts(css("form .alert")) == [refusal]
    tab.type(field, mended)
    tab.focus("Date")
  }

  tab.click("Save")
  expect tab.is_visible("Planned April 17, 2027.")
}

test "a day can be moved and removed, and each can be undone" {
  tab = open_with(club_with_programme(), "/programme")
  planned = days(tab)
  tab.click("Edit March 13, 2027")
  tab.type("Date", "2027-06-05")
  tab.click("Save")
  tab.click("Edit April 10, 2027")
  tab.click("Remove")
  expect days(tab) == [
    "May 8, 2027 | Pine → Gate | Shortens 1 gap",
    "June 5, 2027 | Saddle → Temple | Closes 1 gap",
  ]
  for _ in 0..2 { tab.click("Undo") }
  expect days(tab) == planned
}

test "Escape and Back ask about any entry for a day, and only then" {
  set_time_limit(120s)
  tab = open_with(club_with_programme(), "/")
  tab.click("Programme")
  tab.click("Edit May 8, 2027")
  tab.press("escape")
  tab.click("Edit May 8, 2027")
  match each("Date", "Way up", "Way down", "away") {
    "away" => choose_away(tab, "Bo")
    "Date" => tab.type("Date", "2027-05-09")
    way => tab.type(way, temple)
  }

  tab.press("escape")
  tab.back()
  expect tab.browser_messages().size == 2 and tab.count(css("dialog")) == 1
}

test "a form doesn't save over, or remove, a day that another tab has changed or removed" {
  set_time_limit(120s)
  var book = club_with_programme()
  tab = open_with(book, "/programme")
  tab.click("Edit May 8, 2027")
  tab.type("Date", "2027-05-09")
  is_removed = each(true, false)
  book.remove_day(in_2027(5, 8))
  if not is_removed {
    book.add_day(plan(in_2027(5, 8), gate_road, pine_path), today)
  }

  save_elsewhere(tab, book, is_heard: each(true, false))
  for button in ["Save", "Remove"] {
    tab.click(button)
    expect tab.has_text(css("form .alert"), if is_removed { "no longer" } else { "has changed" })
    expect stored_book(tab) == book and tab.value("Date") == "2027-05-09"
  }
}

test "a new day is checked against what another tab has just done" {
  set_time_limit(120s)
  var book = club_with_steps()
  tab = open_with(book, "/programme")
  start_a_day(tab, "2027-05-08", pine, gate)
  reason = each("already planned", "Gate road is shut", "no longer in the book")
  match reason {
    "already planned" => book = club_with_programme()
    "Gate road is shut" => set_closed(edit book, gate_road, true)
    else => book.remove_trail(gate_road)
  }

  save_elsewhere(tab, book, is_heard: false)
  tab.click("Save")
  expect tab.has_text(css("form .alert"), reason) and stored_book(tab) == book
}

test "a member who's removed in another tab is dropped from a new day's list" {
  var book = club_with_steps()
  tab = open_with(book, "/programme")
  start_a_day(tab, "2027-05-08", pine, gate)
  for name in ["Cy", "Bo"] { choose_away(tab, name) }
  book.remove_member(cy)
  save_elsewhere(tab, book)
  tab.click("Save")
  expect stored_book(tab).days[0].away == [bo] and tab.texts(css(".away")) == ["Away: Bo."]
}

const away_field = "Who'll be away"

fn unpicked(text: Str) -> Text {
  "“{text}” hasn't been picked under “Who'll be away”. Pick a member from the list, or clear it."
}

test "a name that's typed but not picked is refused, and Escape asks about it" {
  tab = open_with(club_with_programme(), "/programme")
  tab.click("Edit April 10, 2027")
  tab.type(away_field, "Bo")
  if each(true, false) { tab.press("tab") }
  tab.click("Save")
  expect tab.texts(css("form .alert")) == [unpicked("Bo")]
  expect stored_book(tab) == club_with_programme()
  tab.press("escape")
  expect tab.browser_messages() == ["Discard what you've entered?"]

  tab.click(away_field)
  tab.click(role(:option, "Bo"))
  tab.focus("Date")
  tab.click("Save")
  expect tab.texts(css(".away")) == ["Away: Bo."]
  expect outlooks(tab).has("Bo Would be left with 1 gap, 8.0 km")
}

test "a new day is refused for a stranger's name, and saved once that's cleared" {
  tab = open_with(club_with_programme(), "/programme")
  start_a_day(tab, "2027-06-05", pine, gate)
  tab.type(away_field, "Zed")
  tab.click("Save")
  expect tab.texts(css("form .alert")) == [unpicked("Zed")] and stored_book(tab).days.size == 3
  tab.type(away_field, "")
  tab.focus("Date")
  tab.click("Save")
  expect stored_book(tab).days[3] == plan(in_2027(6, 5), pine_path, gate_road)
}

test "no form saves a day while anything but spaces is typed beside its chips" {
  set_time_limit(120s)
  tab = open_with(club_with_programme(), "/programme")
  match each("Add", "Edit", "Plan") {
    "Add" => start_a_day(tab, "2027-06-05", pine, gate)
    "Edit" => tab.click("Edit April 10, 2027")
    else => {
      for target in ["Trips", in_row("Pine → Saddle", "Plan this")] { tab.click(target) }
      tab.type("Date", "2027-06-05")
    }
  }

  choose_away(tab, "Cy")
  (typed, quoted) = each(
    ("Bo", "Bo"),
    ("b", "b"),
    ("Cy", "Cy"),
    (" Ann, Bo ", "Ann, Bo"),
    ("김", "김"),
    (" \u{3000} ", ""),
  )
  tab.type(away_field, typed)
  tab.focus("Date")
  tab.press("enter")
  if quoted.is_empty() {
    expect stored_book(tab).days.any(day => day.away == [cy])
  } else {
    expect tab.texts(css("form .alert")) == [unpicked(quoted)]
    expect stored_book(tab) == club_with_programme() and tab.value(away_field) == typed
  }
}

test "text that isn't picked outlasts a chip, and doesn't stop Remove or Cancel" {
  tab = open_with(club_with_programme(), "/programme")
  tab.click("Edit April 10, 2027")
  choose_away(tab, "Cy")
  tab.type(away_field, "Bo")
  for target in ["Remove: Cy", "Save"] { tab.click(target) }
  expect tab.texts(css("form .alert")) == [unpicked("Bo")] and tab.value(away_field) == "Bo"
  button = each("Remove", "Cancel")
  tab.click(button)
  expect tab.count(css("dialog")) == 0 and tab.browser_messages() == []
  expect stored_book(tab).days.size == if button == "Remove" { 2 } else { 3 }
}

test "Escape doesn't ask about spaces, or about text that has been cleared" {
  tab = open_with(club_with_programme(), "/programme")
  tab.click("Edit April 10, 2027")
  for text in ["Bo", each("", "  ")] { tab.type(away_field, text) }
  tab.focus("Date")
  tab.press("escape")
  expect tab.count(css("dialog")) == 0 and tab.browser_messages() == []
}
