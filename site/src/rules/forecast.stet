// What the planned days would do for each member, if they were walked in order.
import time
import ./book { Book, has_same_ridge }
import ./coverage { are_apart, is_covered, parts_outside }
import ./forecast_spec {
  counts, has_everyone, has_true_gains, has_walked_as_listed, is_listed_for, is_as_forecast,
  is_planned, is_true_forecast, takes_over, would_miss,
}
import ./member { MemberId }
import ./planned_day { PlannedDay }
import ./planner { Proposal, Walker, assess, is_comfortable, walkers_in }
import ./planner_spec { helps, is_gain_of, is_true_account, is_within_limits }
import ./progress { progress_of }
import ./trip { Trip, is_day_trip, trip_between }

part proofs/forecast

// A day that counts has what it would do for those who aren't resting or away.
pub type Prospect = not_recorded | shut(trails: List<Text>) | counts(proposal: Proposal)

pub data ForecastDay { day: PlannedDay, trip: Trip, prospect: Prospect }

// The days are in order of date. `walkers` has everyone who isn't resting, with the gaps that
// they'd have left after all the days that count.
pub data Forecast { days: List<ForecastDay>, walkers: List<Walker> }

pub fn forecast_of(book: Book, today: time.Date) -> Forecast {
  claim result.days.map(it => it.day) == book.days.sorted_by(day => day.date)
  claim every it in result.days { is_true_forecast(it, book, today) }
  claim has_everyone(result.walkers, book)
  claim every walker in result.walkers { is_as_forecast(walker, book, today, none) }

  var walkers = walkers_in(book, book.members.keys()).filter(it => not it.member.is_resting)
  var days = List<ForecastDay>()
  in_order = book.days.sorted_by(day => day.date)
  for at, day in in_order {
    invariant days.map(it => it.day) == in_order[..at]
    invariant every it in days { is_true_forecast(it, book, today) }
    invariant has_everyone(walkers, book)
    invariant every walker in walkers {
      is_as_forecast(walker, book, today, in_order.get(at)?.date)
    }

    proof only_this_day_comes_between(in_order, at, book, today)
    days.push(take_day(edit walkers, day, book, today))
  }

  Forecast { days, walkers }
}

// Says what the day would do, and leaves the walkers as it would.
fn take_day(
  edit walkers: List<Walker>,
  day: PlannedDay,
  book: Book,
  today: time.Date,
) -> ForecastDay {
  proved require day.fits(book.ridge) and has_everyone(walkers, book)
  proved require every walker in walkers { is_as_forecast(walker, book, today, day.date) }
  claim result.day == day and is_true_forecast(result, book, today)
  claim has_everyone(walkers, book)
  claim every walker in walkers {
    book.members.get(walker.id) == walker.member
      and not walker.member.is_resting
      and are_apart(walker.gaps)
      and every meter: Int {
        is_covered(walker.gaps, meter)
          == (would_miss(book, today, walker.id, meter, day.date)
            and not (counts(day, book, today) and takes_over(day, book, walker.id, meter)))
      }
  }

  trip = trip_between(book.ridge, day.way_up, day.way_down) else panic("each day fits the ridge")
  if day.date < today { return ForecastDay { day, trip, prospect: :not_recorded } }
  shut = day.shut_trails(book.ridge)
  if not shut.is_empty() { return ForecastDay { day, trip, prospect: :shut(shut) } }

  present = walkers.filter(it => not day.away.has(it.id))
  proposal = assess(trip, present)
  proof account_is_true_of_day(proposal, present, day, book, today)
  walkers = walkers.map(it => after_day(it, trip, day.away))
  ForecastDay { day, trip, prospect: :counts(proposal) }
}

fn after_day(walker: Walker, trip: Trip, away: [MemberId]) -> Walker {
  if away.has(walker.id) or not is_comfortable(walker.member, trip.effort) { return walker }
  Walker { ..walker, gaps: parts_outside(trip.route, walker.gaps) }
}

// If each counting day is recorded with the members that it lists, and nothing else is, they're all
// left with exactly the gaps that were forecast. The condition is what the book claims of an
// outing.
pub proof fn forecast_gaps_are_real(before: Book, after: Book, today: time.Date) {
  require has_same_ridge(before, after)
  claim if forecast_of(before, today) returns forecast {
    every walker in forecast.walkers {
      if has_walked_as_listed(walker.id, before, after, forecast.days) {
        progress_of(after, walker.id).gaps == walker.gaps
      }
    }
  }

  if forecast_of(before, today) returns forecast {
    prove every walker in forecast.walkers {
      if has_walked_as_listed(walker.id, before, after, forecast.days) {
        progress_of(after, walker.id).gaps == walker.gaps
      }
    } by {
      if has_walked_as_listed(walker.id, before, after, forecast.days) {
        listed_days_leave_its_gaps(walker, forecast.days, before, after, today)
      }
    }
  }
}

pub fn Forecast.counting_days(self) -> List<ForecastDay> {
  claim every it in result { it.prospect is :counts(_) and @days.has(it) }
  claim every it in @days { it.prospect is not :counts(_) or result.has(it) }

  @days.filter(it => it.prospect is :counts(_))
}

// The date of the day that would close the member's last gap.
pub fn Forecast.finish_of(self, member: MemberId) -> time.Date? {
  for it in @days {
    :counts(proposal) = it.prospect else continue
    if proposal.gains.any(gain => gain.member == member and gain.is_finishing) {
      return it.day.date
    }
  }

  none
}
