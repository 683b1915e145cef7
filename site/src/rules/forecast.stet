// What the planned days would do for each member, if they were walked in order.
import time
import ./book { Book }
import ./coverage { parts_outside }
import ./member { MemberId }
import ./planned_day { PlannedDay }
import ./planner { Proposal, Walker, assess, is_comfortable, walkers_in }
import ./trip { Trip, trip_between }

// A day that counts has what it would do for those who aren't resting or away.
pub type Prospect = not_recorded | shut(trails: List<Text>) | counts(proposal: Proposal)

pub data ForecastDay { day: PlannedDay, trip: Trip, prospect: Prospect }

// The days are in order of date. `walkers` has everyone who isn't resting, with the gaps that
// they'd have left after all the days that count.
pub data Forecast { days: List<ForecastDay>, walkers: List<Walker> }

pub fn forecast_of(book: Book, today: time.Date) -> Forecast {
  var walkers = walkers_in(book, book.members.keys()).filter(it => not it.member.is_resting)
  var days = List<ForecastDay>()
  for day in book.days.sorted_by(it => it.date) {
    trip = trip_between(book.ridge, day.way_up, day.way_down) else panic("each day fits the ridge")
    shut = day.shut_trails(book.ridge)
    if day.date < today {
      days.push(ForecastDay { day, trip, prospect: :not_recorded })
    } else if not shut.is_empty() {
      days.push(ForecastDay { day, trip, prospect: :shut(shut) })
    } else {
      proposal = assess(trip, walkers.filter(it => not day.away.has(it.id)))
      days.push(ForecastDay { day, trip, prospect: :counts(proposal) })
      walkers = walkers.map(it => after_day(it, trip, day.away))
    }
  }

  Forecast { days, walkers }
}

fn after_day(walker: Walker, trip: Trip, away: [MemberId]) -> Walker {
  if away.has(walker.id) or not is_comfortable(walker.member, trip.effort) { return walker }
  Walker { ..walker, gaps: parts_outside(trip.route, walker.gaps) }
}

pub fn Forecast.counting_days(self) -> List<ForecastDay> {
  @days.filter(it => it.prospect is :counts(_))
}

// The date of the day that would close the member's last gap.
pub fn Forecast.finish_of(self, member: MemberId) -> time.Date? {
  for it in @days {
    :counts(proposal) = it.prospect else continue
    if proposal.gains.any(gain => gain.member == member and gain.is_finishing) {
      return it.day.date
    }
  }

  none
}
