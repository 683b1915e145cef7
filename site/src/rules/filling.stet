// Chooses trips for a run of dates.
import time
import ./book { Book, has_same_ridge, has_same_walks }
import ./forecast { forecast_of }
import ./planned_day { PlannedDay, are_open }
import ./planner { rank }
import ./planner_spec { helps_someone, ranks_as_high }
import ./refusal { Refusal }
import ./trip { Trip, is_day_trip, trips_on }

pub type WeeksApart = Int where 1 <= it <= 8, "Give a spacing of 1 to 8 weeks."
pub type DateCount = Int where 1 <= it <= 24, "Give 1 to 24 dates."

pub data Dates { first: time.Date, weeks_apart: WeeksApart, count: DateCount }

pub fn Dates.list(self) -> List<time.Date> {
  List.filled_by(
    @count,
    i => @first.plus_days(i * @weeks_apart * 7) else fail Refusal.too_far_ahead,
  )
}

// Gives each free date its best trip, in order. A date stays free if no trip would help anyone.
pub fn fill(edit book: Book, dates: Dates, today: time.Date) {
  claim has_same_walks(book, old book) and has_same_ridge(book, old book)
  claim identical(book.ridge, (old book).ridge) and identical(book.members, (old book).members)

  // The days that were there stay as they were, and the new ones could have been saved by hand.
  spec had = (old book).days.size
  claim book.days.size >= had and book.days[..had] == (old book).days
  claim every day in book.days[had..] { (old book).can_plan(day, today) }

  if dates.first < today { fail Refusal.date_passed }
  for date in dates.list() {
    if book.day_on(date) is not none { continue }
    trip = best_trip_on(date, book, today) else continue
    book.add_day(PlannedDay { date, way_up: trip.way_up, way_down: trip.way_down }, today)
  }
}

spec fn is_open_trip(trip: Trip, date: time.Date, book: Book) -> Bool {
  is_day_trip(trip, book.ridge) and are_open(trip.way_up, trip.way_down, date, book.ridge)
}

// Every day that counts is taken as walked, even one that comes after this date.
fn best_trip_on(date: time.Date, book: Book, today: time.Date) -> Trip? {
  claim if forecast_of(book, today) returns forecast {
    every trip: Trip {
      if is_open_trip(trip, date, book) and helps_someone(trip, forecast.walkers) {
        result is some(best) and ranks_as_high(best, trip, forecast.walkers, :most_gaps)
      }
    }
  }

  claim if forecast_of(book, today) returns forecast and result is some(best) {
    is_open_trip(best, date, book) and helps_someone(best, forecast.walkers)
  }

  walkers = forecast_of(book, today).walkers
  longest = try walkers.map(walker => walker.member.longest_day).max()
  trips = trips_on(book.ridge, longest).filter(trip => {
    PlannedDay { date, way_up: trip.way_up, way_down: trip.way_down }.shut_trails(book.ridge)
      .is_empty()
  })

  rank(trips, walkers, :most_gaps).first()?.trip
}
