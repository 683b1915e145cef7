part of progress

proof fn credit_is_walked(book: Book, member: MemberId, id: OutingId, ridge: Ridge) {
  require book.outings.has(id) and identical(ridge.waypoints, book.ridge.waypoints)
  claim every meter: Int {
    if book.outings[id].credit(member, ridge) is some(credit) and credit.covers(meter) {
      book.has_walked(member, meter)
    }
  }
}

proof fn last_new_line_is_the_finish(lines: [HistoryLine], book: Book, member: MemberId) {
  require is_history(lines, book, member) and book.ridge.extent() is not none
  require every meter: Int {
    if book.ridge.includes(meter) { book.has_walked(member, meter) }
  }

  claim lines.last_where(it => it.new_meters > 0) is some(last)
    and every date: time.Date { had_finished_by(book, member, date) == not date < last.date }

  whole = book.ridge.extent() else return
  prove every meter: Int {
    if book.ridge.includes(meter) {
      any line in lines { line.credit.covers(meter) and line.new_meters > 0 }
    }
  } by {
    walked_meter_was_once_new(lines, book, member, meter)
  }

  prove book.ridge.includes(whole.start)
  at = lines.find_last_where(it => it.new_meters > 0) else return
  prove every date: time.Date {
    had_finished_by(book, member, date) == not date < lines[at].date
  } by {
    history_has_what_was_walked(lines, book, member, date)
    if date < lines[at].date { unfinished_before_a_new_line(lines, book, member, at, date) }
  }
}

proof fn history_has_what_was_walked(
  lines: [HistoryLine],
  book: Book,
  member: MemberId,
  date: time.Date,
) {
  require is_history(lines, book, member)
  claim every meter: Int {
    had_walked(book, member, meter, date, none)
      == any line in lines { not date < line.date and line.credit.covers(meter) }
  }
}

proof fn unfinished_before_a_new_line(
  lines: [HistoryLine],
  book: Book,
  member: MemberId,
  at: Int,
  date: time.Date,
) {
  require is_history(lines, book, member) and 0 <= at < lines.size
  require lines[at].new_meters > 0 and date < lines[at].date
  claim not had_finished_by(book, member, date)

  // That line had a meter that no earlier one had.
  earlier = lines[..at].map(it => it.credit)
  meter = range_list(lines[at].credit.start, lines[at].credit.end)
      .first_where(it => not is_covered(earlier, it))
    else return
  prove book.ridge.includes(meter)
  prove every i in 0..at { not earlier[i].covers(meter) }
  prove not had_walked(book, member, meter, date, none)
}

proof fn walked_meter_was_once_new(lines: [HistoryLine], book: Book, member: MemberId, meter: Int) {
  require is_history(lines, book, member) and book.has_walked(member, meter)
  claim any line in lines { line.credit.covers(meter) and line.new_meters > 0 }

  // It was new on the first line that covered it.
  at = lines.find_where(it => it.credit.covers(meter)) else return
  prove range_list(lines[at].credit.start, lines[at].credit.end)[meter - lines[at].credit.start]
    == meter
}
