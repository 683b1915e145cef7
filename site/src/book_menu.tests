import json
import test_tabs { BrowserTab, css, open_blank_tab, open_tab, wait }
import time
import ./page_helpers {
  add_member, agree, choose, cut_off_book, days, decline, fill_dates, open_with, question,
  rename_club, restore, save_club_name, start_new_book, store_text, stored_book, stored_text,
}
import ./rules/book_helpers { in_2027, plan, set_closed, today, walk }
import ./rules/club_ids { ann, cy, gate, gate_road, pine, pine_path, saddle, saddle_path, temple }
import ./rules/hill_club { club_with_fire_season, club_with_programme, hill_club }
import ./rules/member { Member }
import ./rules/outing { Outing }
import ./rules/planned_day { PlannedDay }
import ./rules/small_club { club_with_gaps }

with test_tabs

test "a backup takes the book to another browser, once that's been agreed to" {
  tab = open_with(club_with_gaps(), "/")
  choose(tab, "Back up or restore")
  tab.click("Download a backup")
  backup = tab.downloads()[0]
  expect backup.name == "section-book-2027-03-01.json"

  other = open_tab("/", browser: "laptop")
  choose(other, "Back up or restore")
  restore(other, backup.body)
  expect other.has_text(
    css("dialog.confirm"),
    "The backup is “Small Club”, with 2 members and 4 outings.",
  )
  other.click("Cancel")
  expect other.title() == "Saturday Ridge Walkers"
  restore(other, backup.body)
  other.click("Replace")
  expect other.texts(css(".walkers .share")) == ["70% 2 gaps", "15% 2 gaps"]
  expect other.count(css(".sample")) == 0 and other.count(css("dialog")) == 0
}

test "a file that isn't a book changes nothing" {
  tab = open_with(club_with_gaps(), "/")
  choose(tab, "Back up or restore")
  restore(tab, `{"title": "Shopping"}`.bytes)
  expect tab.has_text(css("dialog .alert"), "Nothing was changed.") and tab.title() == "Small Club"
}

test "a backup in which two members share a name changes nothing" {
  tab = open_with(club_with_gaps(), "/members")
  choose(tab, "Back up or restore")
  restore(tab, json.encode(club_with_gaps()).replace(`"Bo"`, `"ann"`).bytes)
  expect tab.has_text(css("dialog .alert"), "Nothing was changed.")
  tab.click("Close")
  expect tab.texts(css("tbody a")) == ["Ann", "Bo"]
}

test "a book that was stored with namesakes can be rescued, mended and restored" {
  tab = open_with(club_with_gaps(), "/")
  store_text(tab, stored_text(tab).replace(`"Bo"`, `"ann"`))
  tab.click("Save a copy")
  choose(tab, "Back up or restore")
  restore(tab, tab.downloads()[0].text().replace(`"ann"`, `"Ann Lee"`).bytes)
  tab.click("Replace")
  expect tab.texts(css(".walkers .name")) == ["Ann", "Ann Lee"]
  expect tab.texts(css(".walkers .share")) == ["70% 2 gaps", "15% 2 gaps"]
}

test "a restored book is stored, even if it's just what the tab was showing" {
  set_time_limit(120s)
  tab = open_with(club_with_programme(), "/members")
  add_member(tab, "Di")
  choose(tab, "Back up or restore")
  for target in ["Download a backup", "Close"] { tab.click(target) }

  is_cut_short = each(true, false)
  sound = stored_text(tab)
  damaged = if is_cut_short { copy sound.first_bytes(99) } else { sound.replace(`"Di"`, `"Ann"`) }
  store_text(tab, damaged)
  mended = (rescued(tab) else "").replace(`[5,{"name":"Ann"`, `[5,{"name":"Di"`)
  choose(tab, "Back up or restore")
  restore(tab, (if is_cut_short { tab.downloads()[0].text() } else { mended }).bytes)
  agree(tab)
  expect tab.is_visible("Restored the backup.") and tab.count(css(".notice.danger")) == 0
  expect tab.has_text(css(".notice.warning"), "set aside") and rescued(tab) == damaged
  tab.visit("/members")
  expect tab.texts(css("tbody a")) == ["Ann", "Bo", "Cy", "Di"]
  expect stored_book(tab).title == "Hill Club"
}

test "starting over warns first, and can be undone" {
  tab = open_with(club_with_gaps(), "/members")
  choose(tab, "Start a new book")
  expect tab.has_text(css("dialog .alert"), "This replaces “Small Club”.")
  save_club_name(tab, "Night Owls")
  expect tab.texts(css("h1")) == ["Night Owls"]
  tab.click("Undo")
  expect tab.texts(css("h1")) == ["Small Club"]
}

test "the sample is still called one after it's been changed, but replacing it then warns" {
  tab = open_tab("/")
  tab.click("Start your own book")
  expect tab.count(css("dialog .alert")) == 0
  tab.click("Cancel")
  rename_club(tab, "Night Owls")
  expect tab.texts(css("h1")) == ["Night Owls"] and tab.count(css(".sample")) == 1
  expect tab.is_visible("Renamed the club.")
  tab.click("Start your own book")
  expect tab.has_text(css("dialog .alert"), "This replaces “Night Owls”.")
}

test "a damaged book is reported, and can be rescued" {
  tab = open_tab("/")
  store_text(tab, cut_off_book)
  tab.click("Save a copy")
  expect tab.downloads()[0].text() == cut_off_book
}

test "a change that the browser has no room for isn't reported as done" {
  tab = open_with(club_with_gaps(), "/")
  tab.set_storage_full(true)
  rename_club(tab, "The Night Owls of the Long Ridge")
  expect tab.has_text(css("body"), "Your changes couldn't be saved on this device.")
  expect not tab.is_visible("Renamed the club.")
}

test "a second change that the browser has no room for is reported too" {
  tab = open_with(club_with_gaps(), "/")
  tab.set_storage_full(true)
  for title in ["The Night Owls of the Long Ridge", "The Early Birds of the Very Long Ridge"] {
    rename_club(tab, title)
    expect tab.has_text(css("body"), "couldn't be saved")
    for _ in 0..tab.count("Dismiss") { tab.click("Dismiss") }
  }
}

test "a damaged book can still be rescued after a change that was undone" {
  tab = open_tab("/")
  store_text(tab, cut_off_book)
  start_new_book(tab, "Night Owls")
  tab.click("Undo")
  tab.click("Save a copy")
  expect tab.downloads()[0].text() == cut_off_book
}

test "whatever is done next, a book that couldn't be read stays on offer as it was" {
  set_time_limit(120s)
  tab = open_with(club_with_gaps(), "/members")
  other = open_tab("/members")
  damaged = stored_text(tab).replace(`"to":2`, `"to":99`)
  store_text(tab, damaged)
  if each(true, false) { tab.reload() }
  tab.set_storage_full(each(true, false))
  match each("Rename the club", "Start a new book", "Back up or restore") {
    "Rename the club" => rename_club(tab, "Night Owls")
    "Start a new book" => start_new_book(tab, "Night Owls")
    else => {
      choose(tab, "Back up or restore")
      restore(tab, json.encode(club_with_gaps()).bytes)
      tab.click("Replace")
    }
  }

  expect rescued(tab) == damaged and rescued(other) == damaged
  tab.click("Undo")
  expect rescued(tab) == damaged
  tab.reload()
  expect rescued(tab) == damaged
}

fn rescued(tab: BrowserTab) -> Text? {
  tab.click("Save a copy")
  tab.downloads().last()?.text()
}

test "a tab that slept saves a copy of the damaged text as it is now" {
  tab = open_tab("/")
  store_text(tab, cut_off_book)
  is_set_aside = each(true, false)
  if is_set_aside { start_new_book(tab, "Night Owls") }
  newer = "{cut_off_book} later"
  tab.store(:unsent, if is_set_aside { "book.unread" } else { "book" }, newer, is_heard: false)
  expect rescued(tab) == newer
}

test "a book that was set aside is discarded only once that's been agreed to" {
  tab = open_tab("/")
  store_text(tab, cut_off_book)
  start_new_book(tab, "Night Owls")
  tab.click("Discard it")
  tab.click("Cancel")
  expect tab.is_visible("Save a copy")
  tab.click("Discard it")
  tab.click("Discard")
  expect not tab.is_visible("Save a copy")
  tab.reload()
  expect tab.title() == "Night Owls" and not tab.is_visible("Save a copy")
}

test "a refused backup or stored book says what's wrong, and what that's about" {
  (sound, damaged, reason) = each(
    (`"Bo"`, `"ann"`, "Two members share the name “Ann”."),
    (
      `]],"trails"`,
      `],[9,{"name":"Cairn","position":7000,"height":1200}]],"trails"`,
      "The waypoints “Summit” and “Cairn” are both at km 7.0.",
    ),
    (
      `"party":[[1,`,
      `"party":[[99,`,
      "The outing of May 2, 2026 names someone who isn't a member.",
    ),
  )
  tab = open_with(hill_club(), "/")
  choose(tab, "Back up or restore")
  restore(tab, json.encode(hill_club()).replace(sound, damaged).bytes)
  expect tab.texts(css("dialog .alert"))
    == ["That backup can't be restored. {reason} Nothing was changed."]
  tab.click("Close")

  stored = stored_text(tab).replace(sound, damaged)
  store_text(tab, stored)
  expect tab.has_text(css(".notice"), reason) and rescued(tab) == stored
}

// Each way to break one of the book's rules: the text that's changed, what to, and the reason.
const damages: List<(Text, Text, Text)> = [
  (`"Cy"`, `" BO "`, "Two members share the name “Bo”."),
  (`"position":15000`, `"position":4000`, "The waypoints “Pine” and “Temple” are both at km 4.0."),
  (`"junction":2`, `"junction":99`, "The side trail “Pine path” has no junction on the ridge."),
  (`"junction":4,`, "", "The side trail “Saddle path” has no junction on the ridge."),
  (
    `"closed_seasons":[]}]]`,
    `"closed_seasons":[{"from":{"month":2,"day":1},"to":{"month":4,"day":31}}]}]]`,
    "The side trail “Saddle path” has a season with a day that no year has.",
  ),
  (`"to":4`, `"to":99`, "The outing of May 2, 2026 names a waypoint that isn't on the ridge."),
  (`"to":4`, `"to":1`, "The outing of May 2, 2026 starts and finishes at the same waypoint."),
  (
    `"to":4`,
    `"to":4,"way_down":7`,
    "The outing of May 2, 2026 has a side trail that doesn't fit its route.",
  ),
  (
    `"left_at":2`,
    `"left_at":5`,
    "The outing of May 2, 2026 has someone whose part doesn't fit its route.",
  ),
  (`"party":[[3,{}]]`, `"party":[]`, "The outing of May 9, 2026 has nobody on it."),
  (`"party":[[3,`, `"party":[[99,`, "The outing of May 9, 2026 names someone who isn't a member."),
  ("2027-04-10", "2027-05-08", "The day planned for May 8, 2027 shares its date with another."),
  ("2027-04-10", "2027-04-31", "A day is planned for “2027-04-31”, which isn't a date."),
  (
    `"way_down":8`,
    `"way_down":99`,
    "The day planned for April 10, 2027 names a side trail that isn't in the book.",
  ),
  (
    `"way_down":6`,
    `"way_down":7`,
    "The day planned for May 8, 2027 goes up and down at the same junction.",
  ),
  (
    `"away":[3]`,
    `"away":[99]`,
    "The day planned for May 8, 2027 names someone who isn't a member.",
  ),
]

// It has things that look wrong but are allowed, and so mustn't be blamed.
fn sound_backup() -> Text {
  var book = hill_club()
  book.add_outing(walk(gate, pine, [ann], day: 1), today)
  book.add_outing(walk(gate, pine, [cy], day: 9), today)
  for name in ["Di Lee", "Ed"] { book.add_member(Member { ..book.members[ann], name }) }
  book.add_day(plan(in_2027(1, 9), gate_road, pine_path), in_2027(1, 1))
  book.add_day(plan(in_2027(4, 10), pine_path, saddle_path), today)
  book.add_day(PlannedDay { ..plan(in_2027(5, 8), pine_path, gate_road), away: [cy] }, today)
  set_closed(edit book, pine_path, true)
  json.encode(book).replace(`"Ed"`, `"Di  Lee"`).replace("2026-05-01", "2096-05-01")
}

test "whichever rule a book breaks, that's the reason given, wherever the book turns up" {
  set_time_limit(120s)
  tab = open_tab("/")
  for (sound, damaged, reason) in damages {
    backup = sound_backup().replace(sound, damaged)
    stored = `{"book":` + backup + "}"
    store_text(tab, stored)
    tab.reload()
    expect tab.has_text(css(".notice.danger"), reason)

    choose(tab, "Back up or restore")
    for file in [backup, stored] {
      restore(tab, file.bytes)
      expect tab.has_text(css("dialog .alert"), reason)
      restore(tab, file.bytes[..file.size - 1])
      expect tab.texts(css("dialog .alert"))
        == ["That file isn't a backup of a section book, or it's damaged. Nothing was changed."]
    }

    // Restoring a sound book sets the stored one aside.
    restore(tab, sound_backup().bytes)
    tab.click("Replace")
    expect tab.has_text(css(".notice.warning"), reason)
    tab.click("Discard it")
    tab.click("Discard")
  }
}

test "a tab that slept while the book was damaged gives the reason once it finds out" {
  tab = open_with(hill_club(), "/members/1")
  tab.click("Edit")
  stored = stored_text(tab)
  for (sound, damaged, reason) in damages[..2] {
    store_text(tab, stored.replace(sound, damaged), is_heard: false)
    tab.click("Remove")
    expect tab.has_text(css(".notice.danger"), reason)
  }
}

// Offers the hill club with Ann's last stretch walked on each date, and returns any warning.
fn warning_for(tab: BrowserTab, dates: [Text]) -> Text {
  var book = hill_club()
  for text in dates {
    date = time.Date.parse(text) else panic("it isn't a date")
    book.add_outing(Outing { ..walk(saddle, temple, [ann]), date }, date)
  }

  restore(tab, json.encode(book).bytes)
  (question(tab) else "").cut_text("and {dates.size + 1} outings.").1?.trim() else "no question"
}

test "restoring outings that are dated after today warns first" {
  tab = open_with(hill_club(), "/")
  choose(tab, "Back up or restore")
  expect warning_for(tab, ["2027-03-01"]) == ""
  decline(tab)
  expect warning_for(tab, ["2096-05-09"])
    == "In the backup, 1 outing is dated after today: May 9, 2096."
  decline(tab)
  expect tab.texts(css("hgroup p")) == ["Gate – Temple · 15.0 km · 1 outing"]
  _ = warning_for(tab, ["2096-05-09"])
  agree(tab)
  tab.reload()
  expect tab.texts(css("hgroup p")) == ["Gate – Temple · 15.0 km · 2 outings"]
  expect tab.texts(css(".finishers li")) == ["Ann May 9, 2096"]
}

test "the warning counts from the secretary's own tomorrow, and finds the latest in any order" {
  set_time_limit(120s)

  // At 16:00 UTC on March 1, it's already March 2 in Korea.
  tab = open_blank_tab()
  tab.set_time_zone("Asia/Seoul")
  wait(7h)
  tab.visit("/")
  choose(tab, "Back up or restore")
  days = [each(1..5), each(1..5), each(2..4)]
  dates = days.map(day => "2027-03-0{day}")
  latest = "March {days.sorted()[2]}, 2027"
  expect warning_for(tab, dates) == match days.count(day => day > 2) {
    0 => ""
    1 => "In the backup, 1 outing is dated after today: {latest}."
    count => "In the backup, {count} outings are dated after today. The latest is {latest}."
  }
}

test "a backup keeps seasons and days, and still opens once the days have passed" {
  set_time_limit(120s)
  tab = open_with(club_with_fire_season(), "/programme")
  fill_dates(tab, "2027-03-13", 4, 4)
  (book, planned) = (stored_book(tab), days(tab))
  choose(tab, "Back up or restore")
  for target in ["Download a backup", "Close"] { tab.click(target) }
  backup = tab.downloads()[0].text()
  start_new_book(tab, "Night Owls")
  expect stored_book(tab).days == []

  choose(tab, "Back up or restore")
  restore(tab, backup.replace("2027-06-05", "2027-05-08").bytes)
  expect tab.has_text(css("dialog .alert"), "May 8, 2027 shares its date with another.")
  restore(tab, backup.bytes)
  expect (question(tab) else "").ends_with("with 3 members and 1 outing.")
  agree(tab)
  tab.click("Programme")
  expect stored_book(tab) == book and days(tab) == planned and planned.size == 3

  // It's January 1, 2028.
  tab.close()
  wait(24h * 306)
  later = open_tab("/programme")
  expect later.texts(css(".score strong")) == ["Not recorded", "Not recorded", "Not recorded"]
  choose(later, "Back up or restore")
  restore(later, backup.bytes)
  agree(later)
  expect later.is_visible("Restored the backup.") and stored_book(later) == book
}
