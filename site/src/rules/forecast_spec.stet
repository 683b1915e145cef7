// What a forecast has to say. None of this runs, and it calls none of the forecast's code.
import time
import ./book { Book }
import ./coverage { are_apart, is_covered }
import ./forecast { ForecastDay }
import ./member { MemberId }
import ./planned_day { PlannedDay, are_open }
import ./planner { Proposal, Walker }
import ./trip { is_day_trip, passed_between, total_rise }

pub spec fn counts(day: PlannedDay, book: Book, today: time.Date) -> Bool {
  not day.date < today and are_open(day.way_up, day.way_down, day.date, book.ridge)
}

// The day's route has this meter, and the member is neither resting, away nor over their limits.
pub spec fn takes_over(day: PlannedDay, book: Book, id: MemberId, meter: Int) -> Bool {
  ridge = book.ridge
  book.members.get(id) is some(member)
    and not member.is_resting
    and not day.away.has(id)
    and ridge.trails.get(day.way_up) is some(up)
    and ridge.trails.get(day.way_down) is some(down)
    and ridge.position_of(up.junction) is some(start)
    and ridge.position_of(down.junction) is some(finish)
    and up.length + (finish - start).abs() + down.length <= member.longest_day
    and up.climb + total_rise(passed_between(ridge, start, finish)) <= member.hardest_climb
    and min(start, finish) <= meter < max(start, finish)
}

// Whether a day that counts takes the member over this meter before that date. With no date, any
// day that counts will do.
pub spec fn is_planned(
  book: Book,
  today: time.Date,
  id: MemberId,
  meter: Int,
  before: time.Date?,
) -> Bool {
  any day in book.days {
    counts(day, book, today)
      and takes_over(day, book, id, meter)
      and if before is some(date) { day.date < date }
  }
}

pub spec fn would_miss(
  book: Book,
  today: time.Date,
  id: MemberId,
  meter: Int,
  before: time.Date?,
) -> Bool {
  book.ridge.includes(meter)
    and not book.has_walked(id, meter)
    and not is_planned(book, today, id, meter, before)
}

// They have their limits from the book, and their gaps are the runs of ridge that they'd still
// miss.
pub spec fn is_as_forecast(
  walker: Walker,
  book: Book,
  today: time.Date,
  before: time.Date?,
) -> Bool {
  book.members.get(walker.id) == walker.member
    and not walker.member.is_resting
    and are_apart(walker.gaps)
    and every meter: Int {
      is_covered(walker.gaps, meter) == would_miss(book, today, walker.id, meter, before)
    }
}

pub spec fn has_everyone(walkers: [Walker], book: Book) -> Bool {
  every id, member in book.members {
    member.is_resting or any walker in walkers { walker.id == id }
  }
}

// Each member who's listed gains just what the day would newly take them over, and finishes just if
// that's all they lacked. Everyone who'd gain is listed.
pub spec fn has_true_gains(
  proposal: Proposal,
  day: PlannedDay,
  book: Book,
  today: time.Date,
) -> Bool {
  (every gain in proposal.gains {
    (every meter: Int {
      proposal.trip.route.covers(meter) == takes_over(day, book, gain.member, meter)
        and is_covered(gain.new_ridge, meter)
          == (takes_over(day, book, gain.member, meter)
            and would_miss(book, today, gain.member, meter, day.date))
    })
      and gain.is_finishing == every meter: Int {
        if would_miss(book, today, gain.member, meter, day.date) {
          takes_over(day, book, gain.member, meter)
        }
      }
  })
    and every id: MemberId {
      every meter: Int {
        if takes_over(day, book, id, meter) and would_miss(book, today, id, meter, day.date) {
          any gain in proposal.gains { gain.member == id }
        }
      }
    }
}

pub spec fn is_true_forecast(it: ForecastDay, book: Book, today: time.Date) -> Bool {
  it.trip.way_up == it.day.way_up and it.trip.way_down == it.day.way_down and match it.prospect {
    :not_recorded => it.day.date < today
    :shut(_) => not it.day.date < today and not counts(it.day, book, today)
    :counts(proposal) => counts(it.day, book, today)
      and is_day_trip(it.trip, book.ridge)
      and proposal.trip == it.trip
      and has_true_gains(proposal, it.day, book, today)
  }
}

// One of the days lists the member among those who gain, and has this meter on its route.
pub spec fn is_listed_for(id: MemberId, meter: Int, days: [ForecastDay]) -> Bool {
  any it in days {
    it.prospect is :counts(proposal)
      and it.trip.route.covers(meter)
      and any gain in proposal.gains { gain.member == id }
  }
}

pub spec fn has_walked_as_listed(
  id: MemberId,
  before: Book,
  after: Book,
  days: [ForecastDay],
) -> Bool {
  every meter: Int {
    after.has_walked(id, meter) == (before.has_walked(id, meter) or is_listed_for(id, meter, days))
  }
}
