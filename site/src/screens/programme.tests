import test_tabs { BrowserTab, css, in_row, open_blank_tab, open_tab, role, wait }
import ../page_helpers {
  days, everyone_left_with, mark_away, open_with, outlooks, people, rename_club, save_elsewhere,
  three_days, three_finishes,
}
import ../rules/book_helpers { in_2027, plan, season, set_closed, set_seasons, today, walk }
import ../rules/club_ids {
  ann, bo, gate_road, pine_path, saddle, saddle_path, temple, temple_steps,
}
import ../rules/hill_club { club_with_programme, club_with_steps }
import ../rules/member { Member }

with test_tabs

fn edit_trail(tab: BrowserTab, name: Str) {
  tab.click("Ridge")
  tab.click(role(:tab, "Side trails"))
  tab.click("Edit {name}")
}

test "each day is set against the earlier ones, and nobody's progress changes" {
  tab = open_with(club_with_programme(), "/programme")
  expect days(tab) == three_days and outlooks(tab) == three_finishes
  expect tab.texts(css(".effort")) == [
    "Whole day 5.0 km Climb 100 m On the ridge 3.0 km",
    "Whole day 10.0 km Climb 600 m On the ridge 8.0 km",
    "Whole day 6.0 km Climb 100 m On the ridge 4.0 km",
  ]
  expect people(tab, "Saddle → Temple")
    == ["Ann finishes the ridge, 3.0 km", "Bo shortens 1 gap, 3.0 km", "Cy shortens 1 gap, 3.0 km"]
  expect people(tab, "Pine → Saddle")
    == ["Bo finishes the ridge, 8.0 km", "Cy shortens 1 gap, 8.0 km"]
  expect people(tab, "Pine → Gate") == ["Cy finishes the ridge, 4.0 km"]
  for (id, date) in [(1, "March 13"), (2, "April 10"), (3, "May 8")] {
    tab.visit("/members/{id}")
    expect tab.texts(css(".outlook"))
      == ["Would finish on {date}, 2027, if the programme goes to plan."]
    expect tab.count(css(".certificate")) == 0
  }

  tab.click("Club")
  expect tab.texts(css(".walkers .share")) == ["80% 1 gap", "26% 1 gap", "0% 1 gap"]
  tab.click("Trips")
  expect tab.texts(css(".trip h2")) == ["Saddle → Temple", "Pine → Saddle", "Pine → Gate"]
}

test "the forecast follows who's away and their limits, and someone who's away can be removed" {
  set_time_limit(120s)
  tab = open_with(club_with_programme(), "/programme")
  mark_away(tab, "April 10, 2027", "Bo")
  expect days(tab)[1] == "April 10, 2027 | Pine → Saddle | Shortens 1 gap"
  expect people(tab, "Pine → Saddle") == ["Cy shortens 1 gap, 8.0 km", "Away: Bo."]
  expect outlooks(tab)[1] == "Bo Would be left with 1 gap, 8.0 km"

  tab.visit("/members/3")
  tab.click("Edit")
  tab.type("Longest day (km)", "8")
  tab.click("Save")
  expect tab.has_text(css(".outlook"), "Would be left with 1 gap, 8.0 km")
  tab.click("Programme")
  expect days(tab)[1..] == [
    "April 10, 2027 | Pine → Saddle | Adds no new ridge",
    "May 8, 2027 | Pine → Gate | Shortens 1 gap",
  ]
  expect people(tab, "Pine → Saddle") == ["Too long or steep for Cy.", "Away: Bo."]
  expect outlooks(tab)[2] == "Cy Would be left with 1 gap, 8.0 km"

  mark_away(tab, "May 8, 2027", "Cy")
  tab.visit("/members/3")
  tab.click("Edit")
  tab.click("Remove")
  tab.visit("/programme")
  expect days(tab).size == 3 and tab.texts(css(".away")) == ["Away: Bo."]
  expect outlooks(tab).size == 2
}

test "a day whose trail is closed doesn't count until it's opened, and still holds its trails" {
  set_time_limit(120s)
  tab = open_with(club_with_programme(), "/")
  edit_trail(tab, "Temple steps")
  tab.click("Closed, so don't plan trips on it")
  tab.click("Save")
  tab.click("Programme")
  expect days(tab)[..2] == [
    "March 13, 2027 | Saddle → Temple | Shut",
    "April 10, 2027 | Pine → Saddle | Shortens 1 gap, splits 1",
  ]
  expect tab.texts(css(".score small"))[0] == "Temple steps is shut, so it doesn't count."
  expect people(tab, "Saddle → Temple") == []
    and outlooks(tab) == everyone_left_with("1 gap, 3.0 km")

  edit_trail(tab, "Saddle path")
  tab.type("Joins the ridge at", "Summit (km 7.0)")
  tab.click(each("Remove", "Save"))
  expect tab.texts(css("form .alert"))
    == ["The day planned for March 13, 2027 uses this trail. Change the programme first."]
  tab.click("Cancel")

  edit_trail(tab, "Temple steps")
  tab.click("Closed, so don't plan trips on it")
  tab.click("Save")
  tab.click("Programme")
  expect days(tab) == three_days and outlooks(tab) == three_finishes
}

test "a trail is held by a planned day first, and then by an outing" {
  set_time_limit(120s)
  tab = open_with(club_with_programme(), "/outings")
  tab.click("May 2, 2026")
  tab.type("Way up", "Gate road (1.0 km)")
  tab.click("Save the outing")
  edit_trail(tab, "Gate road")
  tab.click("Remove")
  expect tab.texts(css("form .alert"))
    == ["The day planned for May 8, 2027 uses this trail. Change the programme first."]

  for target in ["Cancel", "Programme", "Edit May 8, 2027", "Remove"] { tab.click(target) }
  edit_trail(tab, "Gate road")
  tab.type("Joins the ridge at", "Summit (km 7.0)")
  tab.click(each("Remove", "Save"))
  expect tab.texts(css("form .alert"))
    == ["An outing in the book depends on that. Change the outing first."]
}

test "there's no outlook until a day counts, and none for a finisher or someone who's resting" {
  var book = club_with_steps()
  book.add_outing(walk(saddle, temple, [ann]), today)
  book.correct_member(bo, Member { ..book.members[bo], is_resting: true })
  book.add_member(Member { ..book.members[ann], name: "Abe" })
  book.add_day(plan(today, saddle_path, temple_steps), today)
  tab = open_with(book, "/programme")
  expect people(tab, "Saddle → Temple")
    == ["Abe shortens 1 gap, 3.0 km", "Cy shortens 1 gap, 3.0 km"]
  expect outlooks(tab) == ["Abe", "Cy"].map(name => "{name} Would be left with 1 gap, 12.0 km")

  set_closed(edit book, saddle_path, true)
  set_seasons(edit book, temple_steps, [season((12, 1), (3, 1))])
  save_elsewhere(tab, book)
  expect tab.is_visible("Saddle path and Temple steps are shut, so it doesn't count.")
  expect outlooks(tab) == []
  tab.visit("/members/3")
  expect tab.count(css(".outlook")) == 0
}

test "a day stops counting at the secretary's midnight, even on a page that was left open" {
  var book = club_with_steps()
  book.add_day(plan(today, pine_path, gate_road), today)
  open_with(book, "/").close()

  // At 15:00 UTC on March 1, it becomes March 2 in Korea.
  tab = open_blank_tab()
  tab.set_time_zone("Asia/Seoul")
  tab.visit("/programme")
  wait(5h + 58m)
  expect days(tab) == ["March 1, 2027 | Pine → Gate | Shortens 1 gap"]
  wait(3m)
  expect days(tab) == ["March 1, 2027 | Pine → Gate | Not recorded"] and outlooks(tab) == []
}

test "saving and copying go by the clock, before the page has noticed midnight" {
  var book = club_with_steps()
  book.add_day(plan(today, pine_path, gate_road), today)
  open_with(book, "/").close()

  // It's opened at 23:59:30, and looks at the clock again a minute later.
  wait(15h - 30s)
  tab = open_tab("/programme")
  wait(40s)
  expect days(tab) == ["March 1, 2027 | Pine → Gate | Shortens 1 gap"]
  if each(true, false) { rename_club(tab, "Night Owls") } else { tab.click("Copy the programme") }
  expect days(tab) == ["March 1, 2027 | Pine → Gate | Not recorded"] and tab.copied() is none
}

test "a trip is planned from its card, and its form outlasts the card" {
  var book = club_with_steps()
  tab = open_with(book, "/trips")
  tab.click(in_row("Saddle → Temple", "Plan this"))
  tab.type("Date", "2027-04-10")
  book.add_outing(walk(saddle, temple, book.members.keys()), today)
  save_elsewhere(tab, book)
  tab.click("Save")
  expect tab.is_visible("Planned April 10, 2027.")
  tab.click("Programme")
  expect days(tab) == ["April 10, 2027 | Saddle → Temple | Adds no new ridge"]
}

test "the copied programme has just the days that count, even if a closure wasn't heard of" {
  var book = club_with_programme()
  book.add_day(plan(in_2027(2, 27), gate_road, pine_path), in_2027(2, 1))
  tab = open_with(book, "/programme")
  set_closed(edit book, temple_steps, true)
  save_elsewhere(tab, book, is_heard: each(true, false))
  tab.click("Copy the programme")
  expect tab.copied() == """
    Saturday, April 10, 2027
    Pine → Saddle
    Start at Pine path (1.0 km side trail), finish at Saddle path (1.0 km side trail)
    10.0 km, 600 m of climb

    Saturday, May 8, 2027
    Pine → Gate
    Start at Pine path (1.0 km side trail), finish at Gate road (1.0 km side trail)
    6.0 km, 100 m of climb

    Climb is counted from waypoint to waypoint, so the real climb may be more.
    """
}

test "nothing is copied once no day counts" {
  var book = club_with_programme()
  tab = open_with(book, "/programme")
  for trail in [saddle_path, gate_road] { set_closed(edit book, trail, true) }
  save_elsewhere(tab, book, is_heard: false)
  tab.click("Copy the programme")
  expect tab.is_visible("No day counts any more, so nothing was copied.")
  expect tab.copied() is none and tab.is_disabled("Copy the programme")
}
