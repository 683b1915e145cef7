part of progress

proof fn credit_is_walked(book: Book, member: MemberId, id: OutingId, ridge: Ridge) {
  require book.outings.has(id) and identical(ridge.waypoints, book.ridge.waypoints)
  claim every meter: Int {
    if book.outings[id].credit(member, ridge) is some(credit) and credit.covers(meter) {
      book.has_walked(member, meter)
    }
  }
}

proof fn last_new_day_is_the_finish(days: [Day], book: Book, member: MemberId) {
  require is_history(days, book, member) and book.ridge.extent() is not none
  require every meter: Int {
    if book.ridge.includes(meter) { book.has_walked(member, meter) }
  }

  claim days.last_where(it => it.new_meters > 0) is some(last)
    and every date: time.Date { had_finished_by(book, member, date) == not date < last.date }

  whole = book.ridge.extent() else return
  prove every meter: Int {
    if book.ridge.includes(meter) {
      any day in days { day.credit.covers(meter) and day.new_meters > 0 }
    }
  } by {
    walked_meter_was_once_new(days, book, member, meter)
  }

  prove book.ridge.includes(whole.start)
  at = days.find_last_where(it => it.new_meters > 0) else return
  prove every date: time.Date {
    had_finished_by(book, member, date) == not date < days[at].date
  } by {
    history_has_what_was_walked(days, book, member, date)
    if date < days[at].date { unfinished_before_a_new_day(days, book, member, at, date) }
  }
}

proof fn history_has_what_was_walked(days: [Day], book: Book, member: MemberId, date: time.Date) {
  require is_history(days, book, member)
  claim every meter: Int {
    had_walked(book, member, meter, date, none)
      == any day in days { not date < day.date and day.credit.covers(meter) }
  }
}

proof fn unfinished_before_a_new_day(
  days: [Day],
  book: Book,
  member: MemberId,
  at: Int,
  date: time.Date,
) {
  require is_history(days, book, member) and 0 <= at < days.size
  require days[at].new_meters > 0 and date < days[at].date
  claim not had_finished_by(book, member, date)

  // That day had a meter that no earlier one had.
  earlier = days[..at].map(it => it.credit)
  meter = range_list(days[at].credit.start, days[at].credit.end)
      .first_where(it => not is_covered(earlier, it))
    else return
  prove book.ridge.includes(meter)
  prove every i in 0..at { not earlier[i].covers(meter) }
  prove not had_walked(book, member, meter, date, none)
}

proof fn walked_meter_was_once_new(days: [Day], book: Book, member: MemberId, meter: Int) {
  require is_history(days, book, member) and book.has_walked(member, meter)
  claim any day in days { day.credit.covers(meter) and day.new_meters > 0 }

  // It was new on the first day that covered it.
  at = days.find_where(it => it.credit.covers(meter)) else return
  prove range_list(days[at].credit.start, days[at].credit.end)[meter - days[at].credit.start]
    == meter
}
