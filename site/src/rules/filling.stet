// Chooses trips for a run of dates.
import time
import ./book { Book }
import ./forecast { forecast_of }
import ./planned_day { PlanRefusal, PlannedDay }
import ./planner { rank }
import ./trip { Trip, trips_on }

pub type WeeksApart = Int where 1 <= it <= 8, "Give a spacing of 1 to 8 weeks."
pub type DateCount = Int where 1 <= it <= 24, "Give 1 to 24 dates."

pub data Dates { first: time.Date, weeks_apart: WeeksApart, count: DateCount }

pub fn Dates.list(self) -> List<time.Date> {
  List.filled_by(
    @count,
    i => @first.plus_days(i * @weeks_apart * 7) else fail PlanRefusal.too_far_ahead,
  )
}

// Gives each free date its best trip, in order. A date stays free if no trip would help anyone.
pub fn fill(edit book: Book, dates: Dates, today: time.Date) {
  if dates.first < today { fail PlanRefusal.date_passed }
  for date in dates.list() {
    if book.day_on(date) is not none { continue }
    trip = best_trip_on(date, book, today) else continue
    book.add_day(PlannedDay { date, way_up: trip.way_up, way_down: trip.way_down }, today)
  }
}

// Every day that counts is taken as walked, even one that comes after this date.
fn best_trip_on(date: time.Date, book: Book, today: time.Date) -> Trip? {
  walkers = forecast_of(book, today).walkers
  longest = try walkers.map(walker => walker.member.longest_day).max()
  trips = trips_on(book.ridge, longest).filter(trip => {
    PlannedDay { date, way_up: trip.way_up, way_down: trip.way_down }.shut_trails(book.ridge)
      .is_empty()
  })

  rank(trips, walkers, :most_gaps).first()?.trip
}
