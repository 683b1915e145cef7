part of forecast

// No two days share a date, so what's planned before the next day is this one and those before it.
proof fn only_this_day_comes_between(
  in_order: [PlannedDay],
  at: Int,
  book: Book,
  today: time.Date,
) {
  require in_order == book.days.sorted_by(day => day.date) and 0 <= at < in_order.size

  spec day = in_order[at]
  claim every id: MemberId {
    every meter: Int {
      is_planned(book, today, id, meter, in_order.get(at + 1)?.date)
        == (is_planned(book, today, id, meter, day.date)
          or (counts(day, book, today) and takes_over(day, book, id, meter)))
    }
  }

  prove every later in 0..in_order.size {
    every earlier in 0..later { in_order[earlier].date < in_order[later].date }
  }
}

proof fn trip_is_the_day(trip: Trip, day: PlannedDay, book: Book) {
  require is_day_trip(trip, book.ridge)
    and trip.way_up == day.way_up
    and trip.way_down == day.way_down
  claim every id: MemberId {
    every meter: Int {
      takes_over(day, book, id, meter)
        == (book.members.get(id) is some(member)
          and not member.is_resting
          and not day.away.has(id)
          and is_within_limits(trip, member)
          and trip.route.covers(meter))
    }
  }
}

proof fn account_is_true_of_day(
  proposal: Proposal,
  present: [Walker],
  day: PlannedDay,
  book: Book,
  today: time.Date,
) {
  spec trip = proposal.trip

  require is_day_trip(trip, book.ridge)
    and trip.way_up == day.way_up
    and trip.way_down == day.way_down
  require is_true_account(proposal, present)
  require every walker in present {
    is_as_forecast(walker, book, today, day.date) and not day.away.has(walker.id)
  }

  require every id, member in book.members {
    member.is_resting or day.away.has(id) or any walker in present { walker.id == id }
  }

  claim has_true_gains(proposal, day, book, today)

  trip_is_the_day(trip, day, book)
  planner.gains_go_to_those_helped(proposal, present)
}
