part of forecast

// No two days share a date, so what's planned before the next day is this one and those before it.
proof fn only_this_day_comes_between(
  in_order: [PlannedDay],
  at: Int,
  book: Book,
  today: time.Date,
) {
  require in_order == book.days.sorted_by(day => day.date) and 0 <= at < in_order.size

  spec day = in_order[at]
  claim every id: MemberId {
    every meter: Int {
      is_planned(book, today, id, meter, in_order.get(at + 1)?.date)
        == (is_planned(book, today, id, meter, day.date)
          or (counts(day, book, today) and takes_over(day, book, id, meter)))
    }
  }

  prove every later in 0..in_order.size {
    every earlier in 0..later { in_order[earlier].date < in_order[later].date }
  }
}

proof fn trip_is_the_day(trip: Trip, day: PlannedDay, book: Book) {
  require is_day_trip(trip, book.ridge)
    and trip.way_up == day.way_up
    and trip.way_down == day.way_down
  claim every id: MemberId {
    every meter: Int {
      takes_over(day, book, id, meter)
        == (book.members.get(id) is some(member)
          and not member.is_resting
          and not day.away.has(id)
          and is_within_limits(trip, member)
          and trip.route.covers(meter))
    }
  }
}

proof fn account_is_true_of_day(
  proposal: Proposal,
  present: [Walker],
  day: PlannedDay,
  book: Book,
  today: time.Date,
) {
  spec trip = proposal.trip

  require is_day_trip(trip, book.ridge)
    and trip.way_up == day.way_up
    and trip.way_down == day.way_down
  require is_true_account(proposal, present)
  require every walker in present {
    is_as_forecast(walker, book, today, day.date) and not day.away.has(walker.id)
  }

  require every id, member in book.members {
    member.is_resting or day.away.has(id) or any walker in present { walker.id == id }
  }

  claim has_true_gains(proposal, day, book, today)

  trip_is_the_day(trip, day, book)
  planner.gains_go_to_those_helped(proposal, present)
}

proof fn listed_days_leave_its_gaps(
  walker: Walker,
  days: [ForecastDay],
  before: Book,
  after: Book,
  today: time.Date,
) {
  require days.map(it => it.day) == before.days.sorted_by(day => day.date)
  require every it in days { is_true_forecast(it, before, today) }
  require is_as_forecast(walker, before, today, none) and has_same_ridge(before, after)
  require has_walked_as_listed(walker.id, before, after, days)
  claim progress_of(after, walker.id).gaps == walker.gaps

  prove every meter: Int {
    if before.ridge.includes(meter) and not before.has_walked(walker.id, meter) {
      is_listed_for(walker.id, meter, days) == is_planned(before, today, walker.id, meter, none)
    }
  } by {
    planned_meter_is_listed(walker.id, meter, days, before, today)
  }

  coverage.same_meters_make_same_spans(progress_of(after, walker.id).gaps, walker.gaps)
}

proof fn planned_meter_is_listed(
  id: MemberId,
  meter: Int,
  days: [ForecastDay],
  book: Book,
  today: time.Date,
) {
  require days.map(it => it.day) == book.days.sorted_by(day => day.date)
  require every it in days { is_true_forecast(it, book, today) }
  claim if book.ridge.includes(meter) and not book.has_walked(id, meter) {
    is_listed_for(id, meter, days) == is_planned(book, today, id, meter, none)
  }

  in_order = book.days.sorted_by(day => day.date)
  prove every i in 0..days.size { days[i].day == in_order[i] }
  prove every it in days { book.days.has(it.day) }

  // The first day that takes them over it is the one that lists them.
  at = in_order.find_where(day => counts(day, book, today) and takes_over(day, book, id, meter))
    else return
  prove not is_planned(book, today, id, meter, in_order[at].date)
  prove is_true_forecast(days[at], book, today)
}
