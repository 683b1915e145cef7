import test_tabs { BrowserTab, css, in_row }
import ../page_helpers {
  days, fill_dates, open_with, outlooks, save_elsewhere, start_filling, stored_book, three_days,
  three_finishes,
}
import ../rules/hill_club { club_with_fire_season, club_with_programme, club_with_steps }

with test_tabs

fn report(tab: BrowserTab) -> Text? { tab.texts(css("main > [role=status]")).first() }

test "a fill gives each date the best trip that's left, and one Undo takes it back" {
  tab = open_with(club_with_steps(), "/programme")
  fill_dates(tab, "2027-03-13", 4, 4)
  expect report(tab) == "Left free, as no trip would help anyone: June 5, 2027."
  expect days(tab) == three_days and outlooks(tab) == three_finishes
  expect stored_book(tab) == club_with_programme()
  tab.click("Undo")
  expect days(tab) == [] and report(tab) is none and tab.is_disabled("Undo")
}

test "a fill keeps off a trail in its season" {
  tab = open_with(club_with_fire_season(), "/programme")
  fill_dates(tab, "2027-03-13", 4, 4)
  expect report(tab) == "Left free, as no trip would help anyone: April 10, 2027."
  expect days(tab) == [
    "March 13, 2027 | Pine → Gate | Shortens 1 gap",
    "May 8, 2027 | Saddle → Temple | Closes 1 gap",
    "June 5, 2027 | Pine → Saddle | Closes 2 gaps",
  ]
  expect outlooks(tab) == [
    "Ann Would finish on May 8, 2027",
    "Bo Would finish on June 5, 2027",
    "Cy Would finish on June 5, 2027",
  ]
}

test "a fill takes a later day as walked, and leaves it as it is" {
  tab = open_with(club_with_steps(), "/trips")
  tab.click(in_row("Saddle → Temple", "Plan this"))
  tab.type("Date", "2027-04-10")
  tab.click("Save")
  tab.click("Programme")
  fill_dates(tab, "2027-03-13", 4, 2)
  expect report(tab) is none
    and days(tab) == [
      "March 13, 2027 | Pine → Saddle | Shortens 1 gap, splits 1",
      "April 10, 2027 | Saddle → Temple | Closes 3 gaps",
    ]
  expect outlooks(tab) == [
    "Ann Would finish on April 10, 2027",
    "Bo Would finish on April 10, 2027",
    "Cy Would be left with 1 gap, 4.0 km",
  ]
}

test "a fill that adds nothing says why, and leaves nothing to undo" {
  tab = open_with(club_with_programme(), "/programme")
  fill_dates(tab, "2027-03-13", 8, 2)
  expect report(tab) == "No day was added, as each of those dates has one."
  fill_dates(tab, "2027-03-01", 1, 2)
  expect report(tab)
    == "No day was added. Left free, as no trip would help anyone: March 1, 2027; March 8, 2027."
  expect tab.is_disabled("Undo")
}

test "a fill outside the limits isn't made, and Escape asks before dropping it" {
  set_time_limit(120s)
  (first, weeks, count, refusal) = each(
    ("2027-02-28", 4, 4, some("That date has passed. Choose today or a later date.")),
    ("9999-12-25", 1, 2, some("Those dates run past the year 9999.")),
    ("2027-03-13", 0, 4, none),
    ("2027-03-13", 9, 4, none),
    ("2027-03-13", 4, 0, none),
    ("2027-03-13", 4, 25, none),
  )
  tab = open_with(club_with_steps(), "/programme")
  fill_dates(tab, first, weeks, count)
  expect tab.texts(css("form .alert")).first() == refusal and stored_book(tab).days == []
  tab.press("escape")
  expect tab.browser_messages().has("Discard what you've entered?")
    and tab.count(css("dialog")) == 1
}

test "a fill goes by what another tab has just done" {
  tab = open_with(club_with_steps(), "/programme")
  start_filling(tab, "2027-03-13", 4, 1)
  save_elsewhere(tab, club_with_fire_season(), is_heard: each(true, false))
  tab.click("Save")
  expect days(tab) == ["March 13, 2027 | Pine → Gate | Shortens 1 gap"]
}
