import json
import time
import ./book { Book }
import ./book_helpers { in_2027, plan, season, set_closed, set_seasons, today }
import ./club_ids { bo, cy, gate, gate_road, pine_path, saddle_path, temple_steps }
import ./hill_club { club_with_programme, club_with_steps }
import ./ridge { Trail }

test "two trails that share a junction don't make a day" {
  var book = club_with_steps()
  lane = book.add_trail(Trail { name: "Gate lane", junction: gate, length: 500, climb: 0 })
  expect book.add_day(plan(today, gate_road, lane), today) fails :same_junction
}

test "a day can keep its date or move to a free one, but not to a taken, past or shut one" {
  var book = club_with_programme()
  set_seasons(edit book, gate_road, [season((7, 1), (7, 31))])
  day = book.days[2]
  book.correct_day(day.date, PlannedDay { ..day, away: [bo] }, today)
  expect book.correct_day(
    day.date,
    PlannedDay { ..day, date: in_2027(4, 10) },
    today,
  ) fails :date_taken
  expect book.correct_day(day.date, day, in_2027(5, 9)) fails :date_passed
  expect book.correct_day(day.date, PlannedDay { ..day, date: in_2027(7, 31) }, today) fails :shut(
    ..
  )
  book.correct_day(day.date, PlannedDay { ..day, date: today }, today)
  expect book.days.map(it => it.date) == [in_2027(3, 13), in_2027(4, 10), today]
  expect book.remove_day(day.date) fails :gone
}

test "a postponement goes by the days' dates, and not the order they were written down in" {
  var book = club_with_programme()
  book.add_day(plan(in_2027(3, 6), gate_road, pine_path), today)
  book.add_day(plan(in_2027(4, 11), gate_road, saddle_path), today)
  book.postpone_day(in_2027(4, 10), in_2027(4, 11), today)
  expect book.days.map(it => it.date)
    == [in_2027(3, 13), in_2027(4, 11), in_2027(5, 9), in_2027(3, 6), in_2027(4, 12)]
  expect book.postpone_day(in_2027(4, 10), in_2027(4, 17), today) fails :gone
}

test "a postponement can reach the end of the year 9999, but can't push a day past it" {
  var book = club_with_programme()
  before = copy book
  december = time.Date { year: 9999, month: 12, day: 1 }
  expect book.postpone_day(in_2027(4, 10), december.with_day(4), today) fails :too_far_ahead
  expect book == before
  book.postpone_day(in_2027(4, 10), december.with_day(3), today)
  expect book.days.map(it => it.date)
    == [in_2027(3, 13), december.with_day(3), december.with_day(31)]
  expect json.try_decode<Book>(json.encode(book)) == book
}

test "a trail that days use stays where it is, and the refusal has the earliest date" {
  var book = club_with_programme()
  book.add_day(plan(in_2027(3, 6), temple_steps, saddle_path), today)
  set_closed(edit book, saddle_path, true)
  set_seasons(edit book, saddle_path, [season((1, 1), (12, 31))])
  moved = Trail { ..book.ridge.trails[saddle_path], junction: gate }
  expect book.remove_trail(saddle_path) fails Refusal.trail_in_use(time.Date {
    month: 3,
    day: 6,
    ..,
  })

  expect book.correct_trail(saddle_path, moved) fails Refusal.trail_in_use(time.Date {
    month: 3,
    day: 6,
    ..,
  })

  book.remove_day(in_2027(5, 8))
  book.remove_trail(gate_road)
}

test "a member who's away can be removed, and the book still reads back" {
  var book = club_with_programme()
  book.add_day(PlannedDay { ..plan(today, pine_path, gate_road), away: [cy, bo] }, today)
  book.remove_member(cy)
  expect book.days.size == 4 and book.days[3].away == [bo]
  expect json.try_decode<Book>(json.encode(book)) == book
}

test "a book from before the programme opens with no seasons and no days" {
  saved =
    json.encode(club_with_steps()).replace(`,"closed_seasons":[]`, "").replace(`,"days":[]`, "")
  expect not saved.contains("season") and not saved.contains("days")
  expect json.try_decode<Book>(saved) == club_with_steps()
}
