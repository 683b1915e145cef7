// The page at the size of a club that has walked the whole Baekdu-daegan several times.
import json
import test_tabs { css }
import time
import ./page_helpers {
  agree, choose, cut_off_book, fill_dates, open_with, outlooks, postpone_to, question, restore,
  store_text, stored_book, stored_text,
}
import ./rules/book { Book }
import ./rules/book_helpers { today }
import ./rules/member { Member, MemberId }
import ./rules/outing { Attendance, Outing }
import ./rules/planned_day { PlannedDay }
import ./rules/ridge { Trail, Waypoint, WaypointId }

// It's 700 km long, with 351 waypoints, 117 side trails, 60 members and 350 outings.
fn large_club() -> Book {
  var book = Book("Large Club")
  for i in 0..=350 {
    book.add_waypoint(Waypoint {
      name: "Peak {i}",
      position: i * 2000,
      height: 600 + i * 97 % 400 + i * 7 % 500,
    })
  }

  for i in 0..=350 by 3 {
    book.add_trail(Trail {
      name: "Trail {i}",
      junction: WaypointId(i + 1),
      length: 1500,
      climb: 200,
    })
  }

  for i in 1..=60 {
    book.add_member(Member {
      name: "Member {i}",
      longest_day: 12_000 + i * 250,
      hardest_climb: 900 + i * 15,
    })
  }

  // The club walks 14 km a day. Member 1 always comes, and each of the others one day in four.
  date = time.Date { year: 2026, month: 1, day: 1 }
  for day in 0..350 {
    start = day % 50 * 7 + 1
    var party = Map<MemberId, Attendance>()
    for i in 1..=60 {
      if i == 1 or (day * i * 31 + day * day + i * i) % 101 < 25 {
        party[MemberId(i)] = Attendance {}
      }
    }

    book.add_outing(
      Outing { date, from: WaypointId(start), to: WaypointId(start + 7), party },
      date,
    )
  }

  book
}

test "a large club's screens all draw" with test_tabs {
  set_time_limit(120s)
  tab = open_with(large_club(), "/")
  expect tab.count(css(".walkers li")) == 60 and tab.texts(css(".finishers a")).has("Member 1")
  tab.click("Trips")
  expect tab.count(css(".trip")) == 5
  tab.click(css(".trip:first-child footer a"))
  tab.click("Tick everyone")
  tab.click("Save the outing")
  tab.click("Club")
  expect tab.texts(css("hgroup p")) == ["Peak 0 – Peak 350 · 700.0 km · 351 outings"]
}

test "a large club is asked about an end of its ridge, and told of damage" with test_tabs {
  set_time_limit(120s)
  var book = large_club()
  book.add_waypoint(Waypoint { name: "Gate", position: -500, height: 500 })
  tab = open_with(book, "/members/1")
  expect tab.texts(css(".advice")) == ["No trip between open side trails reaches it."]
  tab.click("Ridge")
  tab.click("Edit Gate")
  tab.click("Remove")
  expect (question(tab) else "").contains("Gate – Peak 0, 0.5 km, off the ridge. Member 1")
  agree(tab)
  expect tab.is_visible("Removed Gate.")
  store_text(tab, stored_text(tab).replace(`"to":351`, `"to":999`))
  expect tab.has_text(css(".notice"), "The outing of January 1, 2026 names a waypoint that isn't")
}

test "a large club fills as many dates as it can ask for, and postpones them all" with test_tabs {
  set_time_limit(120s)
  tab = open_with(large_club(), "/programme")
  fill_dates(tab, "2027-03-01", 8, 24)
  expect tab.count(css(".trip")) == 24
  expect tab.texts(css(".date")).last() == "Monday, September 9, 2030"
  expect outlooks(tab).size > 50
  tab.click("Copy the programme")
  expect (tab.copied() else "").lines().size == 24 * 5 + 1
  expect postpone_to(tab, "March 1, 2027", "2027-03-08") is none
  expect tab.count(css(".trip")) == 24
  expect tab.texts(css(".date")).last() == "Monday, September 16, 2030"
}

test "a large club is restored over damage, and records a day with half away" with test_tabs {
  set_time_limit(120s)
  var book = large_club()
  trails = book.ridge.trails.keys()
  away = book.members.keys().filter(id => Int(id) > 30)
  book.add_day(PlannedDay { date: today, way_up: trails[0], way_down: trails[1], away }, today)
  tab = open_with(book, "/members")
  store_text(tab, cut_off_book)
  choose(tab, "Back up or restore")
  restore(tab, json.encode(book).bytes)
  agree(tab)
  expect stored_book(tab) == book

  for target in ["Programme", "We walked this", "Tick all who aren't away"] { tab.click(target) }
  expect tab.count(css(".badge", text: "Away")) == 30 and tab.is_visible("30 of 60")
  tab.click("Save the outing")
  expect stored_book(tab).outings.values().last()?.party.all((id, _) => not away.has(id)) == true
}
