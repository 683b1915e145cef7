import test_tabs { css, open_tab, wait }
import ../page_helpers {
  days, mark_away, open_with, outlooks, people, postpone_to, save_elsewhere, start_postponing,
  stored_book, three_days,
}
import ../rules/book_helpers { in_2027, plan, season, set_closed, set_seasons, today }
import ../rules/club_ids { bo, gate_road, pine_path, saddle_path, temple_steps }
import ../rules/hill_club { club_with_march_seasons, club_with_programme }
import ../rules/planned_day { PlannedDay }

with test_tabs

// The programme's three trips, in their order and all counting.
fn three_days_on(first: Str, second: Str, third: Str) -> List<Text> {
  [
    "{first} | Saddle → Temple | Closes 1 gap",
    "{second} | Pine → Saddle | Closes 1 gap",
    "{third} | Pine → Gate | Closes 1 gap",
  ]
}

test "later days and the forecast follow a postponed day, and one Undo takes it all back" {
  tab = open_with(club_with_programme(), "/programme")
  expect postpone_to(tab, "April 10, 2027", "2027-04-17") is none
  expect tab.is_visible("Postponed April 10, 2027 to April 17, 2027.")
  expect days(tab) == three_days_on("March 13, 2027", "April 17, 2027", "May 15, 2027")
  finishes = [("Ann", "March 13"), ("Bo", "April 17"), ("Cy", "May 15")]
  expect outlooks(tab) == finishes.map(((name, date)) => "{name} Would finish on {date}, 2027")
  for (name, date) in finishes {
    tab.click(css(".outlooks a", text: name))
    expect tab.texts(css(".outlook"))
      == ["Would finish on {date}, 2027, if the programme goes to plan."]
    tab.click("Programme")
  }

  tab.click("Undo")
  expect days(tab) == three_days and tab.is_disabled("Undo")
}

test "a day can take a later day's date, and the new dates are copied and kept" {
  tab = open_with(club_with_programme(), "/programme")
  expect postpone_to(tab, "March 13, 2027", "2027-04-10") is none
  postponed = three_days_on("April 10, 2027", "May 8, 2027", "June 5, 2027")
  expect days(tab) == postponed
  tab.click("Copy the programme")
  expect (tab.copied() else "").lines().filter(line => line.contains("2027") or line.contains("→"))
    == [
      "Saturday, April 10, 2027", "Saddle → Temple", "Saturday, May 8, 2027", "Pine → Saddle",
      "Saturday, June 5, 2027", "Pine → Gate",
    ]
  tab.reload()
  expect days(tab) == postponed
}

test "a postponed day keeps its list of who's away" {
  tab = open_with(club_with_programme(), "/programme")
  mark_away(tab, "April 10, 2027", "Bo")
  expect postpone_to(tab, "March 13, 2027", "2027-03-14") is none
  expect days(tab) == [
    "March 14, 2027 | Saddle → Temple | Closes 1 gap",
    "April 11, 2027 | Pine → Saddle | Shortens 1 gap",
    "May 9, 2027 | Pine → Gate | Closes 1 gap",
  ]
  expect people(tab, "Pine → Saddle") == ["Cy shortens 1 gap, 8.0 km", "Away: Bo."]
  expect outlooks(tab) == [
    "Ann Would finish on March 14, 2027",
    "Bo Would be left with 1 gap, 8.0 km",
    "Cy Would finish on May 9, 2027",
  ]
}

test "days move over New Year and a leap day, and the last one moves alone" {
  tab = open_with(club_with_programme(), "/programme")
  expect postpone_to(tab, "March 13, 2027", "2028-02-05") is none
  expect days(tab) == three_days_on("February 5, 2028", "March 4, 2028", "April 1, 2028")
  expect postpone_to(tab, "April 1, 2028", "2028-04-08") is none
  expect days(tab) == three_days_on("February 5, 2028", "March 4, 2028", "April 8, 2028")
}

test "a date that's no later is refused, and Edit still moves one day alone" {
  tab = open_with(club_with_programme(), "/programme")
  for date in ["2027-04-10", "2027-04-03"] {
    expect postpone_to(tab, "April 10, 2027", date)
      == "The new date has to be after April 10, 2027."
  }

  expect days(tab) == three_days and tab.is_disabled("Undo")
  tab.click("Edit April 10, 2027")
  tab.type("Date", "2027-04-17")
  tab.click("Save")
  expect days(tab) == three_days_on("March 13, 2027", "April 17, 2027", "May 8, 2027")
}

test "a day that wasn't recorded can be postponed, but not to a date that has passed" {
  open_with(club_with_programme(), "/").close()
  wait(24h * 14)
  tab = open_tab("/programme")
  expect days(tab)[0] == "March 13, 2027 | Saddle → Temple | Not recorded"
  expect postpone_to(tab, "March 13, 2027", "2027-03-14")
    == "That date has passed. Choose today or a later date."
  expect postpone_to(tab, "March 13, 2027", "2027-03-20") is none
  expect days(tab) == three_days_on("March 20, 2027", "April 17, 2027", "May 15, 2027")
  expect outlooks(tab)[0] == "Ann Would finish on March 20, 2027"
  tab.click("Undo")
  expect postpone_to(tab, "March 13, 2027", "2027-03-15") is none
  expect days(tab) == three_days_on("March 15, 2027", "April 12, 2027", "May 10, 2027")
}

test "no day is moved onto a shut trail, though a shut day can be moved out of its season" {
  var book = club_with_programme()
  set_seasons(edit book, temple_steps, [season((3, 1), (3, 19))])
  set_seasons(edit book, gate_road, [season((5, 15), (5, 21))])
  tab = open_with(book, "/programme")
  expect days(tab)[0] == "March 13, 2027 | Saddle → Temple | Shut"
  expect postpone_to(tab, "March 13, 2027", "2027-03-19")
    == "The day of March 13, 2027 would move to March 19, 2027, when Temple steps is shut."
  expect postpone_to(tab, "March 13, 2027", "2027-03-20")
    == "The day of May 8, 2027 would move to May 15, 2027, when Gate road is shut."
  expect stored_book(tab) == book and tab.is_disabled("Undo")
  expect postpone_to(tab, "March 13, 2027", "2027-03-27") is none
  expect days(tab) == three_days_on("March 27, 2027", "April 24, 2027", "May 22, 2027")
}

test "a day that would land on two shut trails names them both" {
  tab = open_with(club_with_march_seasons(), "/programme")
  expect postpone_to(tab, "March 13, 2027", "2027-03-20")
    == "The day of March 13, 2027 would move to March 20, 2027, when Saddle path and Temple steps are shut."
}

test "a postponement can be redone, until another change is made" {
  tab = open_with(club_with_programme(), "/programme")
  expect postpone_to(tab, "April 10, 2027", "2027-04-17") is none
  for target in ["Undo", "Redo"] { tab.click(target) }
  expect tab.is_visible("Redone: Postponed April 10, 2027 to April 17, 2027.")
  expect days(tab) == three_days_on("March 13, 2027", "April 17, 2027", "May 15, 2027")
  for target in ["Undo", "Edit May 8, 2027", "Remove"] { tab.click(target) }
  expect tab.is_disabled("Redo") and days(tab) == three_days[..2]
}

test "Escape and Back ask about a new date, and only then" {
  tab = open_with(club_with_programme(), "/")
  tab.click("Programme")
  tab.click("Postpone April 10, 2027")
  tab.press("escape")
  expect tab.browser_messages() == [] and tab.count(css("dialog")) == 0
  start_postponing(tab, "April 10, 2027", "2027-04-17")
  tab.press("escape")
  tab.back()
  expect tab.browser_messages().size == 2 and tab.value("New date") == "2027-04-17"
}

test "a day that another tab has removed isn't postponed, and nor are those after it" {
  tab = open_with(club_with_programme(), "/programme")
  start_postponing(tab, "April 10, 2027", "2027-04-17")
  tab.press("escape")
  expect tab.browser_messages() == ["Discard what you've entered?"]
  other = open_tab("/programme")
  other.click("Edit April 10, 2027")
  other.click("Remove")
  tab.click("Save")
  expect tab.has_text(css("form .alert"), "no longer in the book")
  expect stored_book(tab).days.map(day => day.date) == [in_2027(3, 13), in_2027(5, 8)]
}

type Meanwhile = removed | edited | replaced | shut

test "a postponement is checked against what another tab has just done, heard of or not" {
  set_time_limit(120s)
  var book = club_with_programme()
  tab = open_with(book, "/programme")
  start_postponing(tab, "April 10, 2027", "2027-04-17")
  day = copy book.days[1]
  reason = match each(Meanwhile.all) {
    :removed => {
      book.remove_day(day.date)
      "no longer in the book"
    }
    :edited => {
      book.correct_day(day.date, PlannedDay { ..day, away: [bo] }, today)
      "has changed"
    }
    :replaced => {
      book.postpone_day(in_2027(3, 13), day.date, today)
      "has changed"
    }
    :shut => {
      set_closed(edit book, gate_road, true)
      "Gate road is shut"
    }
  }

  save_elsewhere(tab, book, is_heard: each(true, false))
  tab.click("Save")
  expect tab.has_text(css("form .alert"), reason)
  expect stored_book(tab) == book and tab.value("New date") == "2027-04-17"
}

test "a later day that another tab has just added moves too" {
  var book = club_with_programme()
  tab = open_with(book, "/programme")
  start_postponing(tab, "April 10, 2027", "2027-04-17")
  book.add_day(plan(in_2027(4, 17), saddle_path, pine_path), today)
  save_elsewhere(tab, book, is_heard: each(true, false))
  tab.click("Save")
  expect stored_book(tab).days.map(day => day.date)
    == [in_2027(3, 13), in_2027(4, 17), in_2027(5, 15), in_2027(4, 24)]
}
