// What becomes of a planned day once its date has come.
import test_tabs { BrowserTab, css, in_row, open_tab, wait }
import ../page_helpers {
  days, everyone_left_with, open_with, outlooks, people, save_elsewhere, stored_book, three_days,
  three_finishes,
}
import ../rules/book { Book }
import ../rules/book_helpers { plan, season, set_seasons, today }
import ../rules/club_ids { ann, bo, cy, gate_road, pine_path }
import ../rules/hill_club { club_with_programme, club_with_steps }
import ../rules/member { Member, MemberId }
import ../rules/planned_day { PlannedDay }

with test_tabs

fn come_back_after(tab: BrowserTab, absence: Duration) -> BrowserTab {
  tab.close()
  wait(absence)
  open_tab("/programme")
}

test "a day can be recorded from its date on, and its outing takes its place as one change" {
  set_time_limit(120s)
  var tab = open_with(club_with_programme(), "/programme")
  expect tab.count("We walked this") == 0
  tab = come_back_after(tab, 24h * 12)
  expect tab.count("We walked this") == 1 and days(tab) == three_days
  expect outlooks(tab) == three_finishes
  tab = come_back_after(tab, 24h)
  expect days(tab)[0] == "March 13, 2027 | Saddle → Temple | Not recorded"
  expect outlooks(tab) == everyone_left_with("1 gap, 3.0 km")

  tab.click("We walked this")
  expect tab.value("Date") == "2027-03-13" and tab.is_visible("0 of 3")
  expect tab.texts(css("form [role=status]"))
    == ["3.0 km of ridge counts. The whole day is 5.0 km, with 100 m of climb."]
  for target in ["Ann", "Bo", "Save the outing"] { tab.click(target) }
  expect tab.is_visible("Ann has finished the ridge!")
  expect tab.texts(css("tbody tr"))[0] == "Mar 13, 2027 Saddle → Temple 3.0 km 2"
  tab.click("Club")
  expect tab.texts(css(".finishers li")) == ["Ann March 13, 2027"]
  tab.click("Programme")
  expect tab.texts(css(".trip h2")) == ["Pine → Saddle", "Pine → Gate"]
  expect people(tab, "Pine → Saddle")
    == ["Bo finishes the ridge, 8.0 km", "Cy splits 1 gap, 8.0 km"]
  expect outlooks(tab) == [three_finishes[1], "Cy Would be left with 1 gap, 3.0 km"]
  tab.click("Undo")
  expect stored_book(tab) == club_with_programme() and tab.is_disabled("Undo")
}

test "a day that was walked on another date and route is recorded as it happened" {
  tab = come_back_after(open_with(club_with_programme(), "/programme"), 24h * 13)
  tab.click("We walked this")
  tab.type("Date", "2027-03-14")
  tab.type("Came onto the ridge at", "Gate (km 0.0)")
  tab.type("Left the ridge at", "Pine (km 4.0)")
  for target in ["Cy", "Save the outing"] { tab.click(target) }
  expect tab.texts(css("tbody tr"))[0] == "Mar 14, 2027 Gate → Pine 4.0 km 1"
  tab.click("Club")
  expect tab.texts(css(".walkers :is(.name, .share)"))
    == ["Ann", "80% 1 gap", "Bo", "26% 1 gap", "Cy", "26% 1 gap"]
  tab.click("Programme")
  expect days(tab) == [
    "April 10, 2027 | Pine → Saddle | Shortens 2 gaps",
    "May 8, 2027 | Pine → Gate | Adds no new ridge",
  ]
  expect outlooks(tab) == everyone_left_with("1 gap, 3.0 km")
}

fn club_walking_today() -> Book {
  var book = club_with_steps()
  book.add_day(plan(today, pine_path, gate_road), today)
  book
}

test "the outing is refused if its day has changed or gone, and what's entered stays" {
  set_time_limit(120s)
  var book = club_walking_today()
  tab = open_with(book, "/programme")
  tab.click("We walked this")
  (is_removed, is_heard, is_ticked_first) =
    (each(true, false), each(true, false), each(true, false))
  if is_ticked_first { tab.click("Cy") }
  book.correct_day(today, PlannedDay { ..book.days[0], away: [bo] }, today)
  if is_removed { book.remove_day(today) }
  save_elsewhere(tab, book, is_heard)
  expect tab.count(css(".alert.warning")) == if is_heard { 1 } else { 0 }
  if not is_ticked_first { tab.click("Cy") }
  tab.click("Save the outing")
  expect tab.has_text(css("form .alert"), if is_removed { "no longer" } else { "has changed" })
  expect stored_book(tab) == book and tab.is_checked("Cy")
}

test "two tabs can't both record the same day" {
  first = open_with(club_walking_today(), "/programme")
  second = open_tab("/programme")
  for target in ["We walked this", "Cy", "Save the outing"] {
    for tab in [first, second] { tab.click(target) }
  }

  expect second.has_text(css("form .alert"), "no longer") and stored_book(first).outings.size == 2
  first.visit("/outings/planned/2027-03-01")
  expect first.is_visible("That page isn't in the book")
}

test "an outing that's refused leaves its day, and Cancel goes back to it" {
  tab = open_with(club_walking_today(), "/programme")
  for target in ["We walked this", "Save the outing"] { tab.click(target) }
  expect tab.texts(css("form .alert")) == ["Tick at least one member who came."]
  tab.click("Cancel")
  expect days(tab) == ["March 1, 2027 | Pine → Gate | Shortens 1 gap"]
}

test "a season refuses no outing, and only the day's own button removes the day" {
  var book = club_walking_today()
  set_seasons(edit book, pine_path, [season((2, 1), (3, 31))])
  address = each("/programme", "/trips")
  tab = open_with(book, address)
  tab.click(in_row("Pine → Gate", "We walked this"))
  for target in ["Cy", "Save the outing"] { tab.click(target) }
  expect stored_book(tab).outings.size == 2
  expect stored_book(tab).days.is_empty() == (address == "/programme")
}

// Opens the form for March 13, on that date.
fn record_without_ann(take book: Book) -> BrowserTab {
  book.correct_day(book.days[0].date, PlannedDay { ..book.days[0], away: [ann] }, today)
  tab = come_back_after(open_with(book, "/programme"), 24h * 12)
  tab.click("We walked this")
  tab
}

fn ticked(tab: BrowserTab) -> List<Text> {
  tab.texts(css("form li label")).filter(name => tab.is_checked(name))
}

test "ticking all on a planned day passes over someone who was away" {
  tab = record_without_ann(club_with_programme())
  expect tab.texts(css("form li")) == ["Ann Away", "Bo", "Cy"]
  tab.click("Tick all who aren't away")
  expect ticked(tab) == ["Bo", "Cy"]
  tab.click("Save the outing")
  expect tab.texts(css(".toast")) == ["Saved the outing of Mar 13, 2027. ×"]
  tab.click("Club")
  expect tab.texts(css(".walkers .share")) == ["80% 1 gap", "46% 1 gap", "20% 1 gap"]
}

test "ticking all on a planned day passes over the resting too" {
  var book = club_with_programme()
  book.correct_member(bo, Member { ..book.members[bo], is_resting: true })
  tab = record_without_ann(book)
  tab.click("Tick all who aren't resting or away")
  expect ticked(tab) == ["Cy"]
}

test "someone who came after all is ticked by hand, and a plain outing has nobody away" {
  tab = record_without_ann(club_with_programme())
  plain = open_tab("/outings/new")
  plain.click("Tick everyone")
  expect plain.value("Date") == "2027-03-13" and ticked(plain) == ["Ann", "Bo", "Cy"]
  expect not plain.has_text(css("form"), "Away")

  for target in ["Ann", "Tick all who aren't away"] { tab.click(target) }
  expect ticked(tab) == ["Ann", "Bo", "Cy"]
  tab.click("Save the outing")
  expect tab.is_visible("Ann has finished the ridge!")
}

data Walker { is_away: Bool, is_resting: Bool }

type Press = ann | bo | cy | tick_all

test "a planned day credits those away or resting only by their own tick" (
  walkers: [Walker; 3],
  presses: [Press; 4],
) {
  set_time_limit(120s)
  ids = [ann, bo, cy]
  var book = club_walking_today(), away = List<MemberId>()
  for i, id in ids {
    book.correct_member(id, Member { ..book.members[id], is_resting: walkers[i].is_resting })
    if walkers[i].is_away { away.push(id) }
  }

  book.correct_day(today, PlannedDay { ..book.days[0], away }, today)
  tab = open_with(book, "/outings/planned/{today}")
  tick_all = css("form button", showing: "Tick")
  var came = [false; 3]
  for press in presses {
    if press == :tick_all {
      tab.click(tick_all)
      for i, walker in walkers {
        if not walker.is_away and not walker.is_resting { came[i] = true }
      }
    } else {
      tab.click(book.members[ids[Int(press)]].name)
      came[Int(press)] = not came[Int(press)]
    }
  }

  for i, row in tab.texts(css("form li")) { expect row.contains("Away") == walkers[i].is_away }
  label = tab.name_of(tick_all)
  expect label.contains("away") == walkers.any(it => it.is_away)
  expect label.contains("resting") == walkers.any(it => it.is_resting)
  expect label.contains("everyone") == walkers.all(it => not it.is_away and not it.is_resting)

  tab.click("Save the outing")
  party = stored_book(tab).outings.values().first_where(it => it.date == today)?.party else Map()
  for i, id in ids { expect party.has(id) == came[i] }
}
