// How far each member has got, worked out from the book's outings.
import time
import ./book { Book, has_same_outings_but, has_same_ridge, has_same_walks }
import ./coverage {
  are_apart, closes_every_gap, gaps_in, is_covered, length_beyond, meters_beyond, parts_inside,
}
import ./member { MemberId }
import ./outing { Outing, OutingId }
import ./ridge { Ridge }
import ./span { Span, total_length }

part proofs/progress

// A gap is an unbroken run of ridge that's still to walk. `walked` and `missing` are in meters.
pub data Progress { gaps: List<Span>, walked: Int, missing: Int }

pub fn progress_of(book: Book, member: MemberId) -> Progress {
  // The gaps are exactly the ridge that they haven't walked.
  claim every meter: Int {
    is_covered(result.gaps, meter)
      == (book.ridge.includes(meter) and not book.has_walked(member, meter))
  }

  claim are_apart(result.gaps)
  claim result.missing == total_length(result.gaps)

  // Each meter counts once, however often it was walked.
  claim match book.ridge.extent() {
    some(whole) => result.walked + result.missing == whole.length()
      and result.walked
        == range_list(whole.start, whole.end).count(meter => book.has_walked(member, meter))
    none => result.walked == 0 and result.missing == 0
  }

  // Nobody is a finisher while a gap remains, and everyone who has walked it all is one.
  claim result.is_finished()
    == (book.ridge.extent() is not none and every meter: Int {
      if book.ridge.includes(meter) { book.has_walked(member, meter) }
    })

  // Only a finisher is at 100%.
  claim 0 <= result.percent() <= 100 and (result.percent() == 100) == result.is_finished()

  whole = book.ridge.extent() else return Progress { gaps: [], walked: 0, missing: 0 }
  gaps = gaps_in(whole, credits_of(book, member))
  missing = total_length(gaps)
  proof coverage.length_counts_meters(gaps, whole.start, whole.end)
  Progress { gaps, walked: whole.length() - missing, missing }
}

// The book's changes claim to leave the walks and the ridge as they were. Then so is all that a
// member is told: each gap, the distances and the finish.
pub proof fn same_walks_give_same_progress(before: Book, after: Book, member: MemberId) {
  require has_same_walks(before, after) and has_same_ridge(before, after)
  claim progress_of(before, member) == progress_of(after, member)

  if before.ridge.extent() is some(whole) {
    prove after.ridge.includes(whole.start) and after.ridge.includes(whole.end - 1)
  }

  if after.ridge.extent() is some(whole) {
    prove before.ridge.includes(whole.start) and before.ridge.includes(whole.end - 1)
  }

  coverage.same_meters_make_same_spans(
    progress_of(before, member).gaps,
    progress_of(after, member).gaps,
  )
}

fn credits_of(book: Book, member: MemberId) -> List<Span> {
  claim every meter: Int { is_covered(result, meter) == book.has_walked(member, meter) }

  book.outings.filter_map((_, outing) => outing.credit(member, book.ridge))
}

// A book with no ridge yet has no gaps, but it has no finishers either.
pub fn Progress.is_finished(self) -> Bool { @gaps.is_empty() and @walked > 0 }

// It's rounded down, so that it never says 100 while anything is missing.
pub fn Progress.percent(self) -> Int {
  claim if @missing > 0 { result < 100 }
  claim if @walked > 0 and @missing >= 0 {
    result * (@walked + @missing) <= @walked * 100 < (result + 1) * (@walked + @missing)
  }

  claim if @walked == 0 { result == 0 }

  if @walked <= 0 { 0 } else { @walked * 100 / (@walked + @missing) }
}

// One outing in a member's history. `new_meters` leaves out what they had walked before.
pub data HistoryLine { outing: OutingId, date: time.Date, credit: Span, new_meters: Int }

// The lines are the member's outings, oldest first, each with the meters that no earlier one had.
spec fn is_history(lines: [HistoryLine], book: Book, member: MemberId) -> Bool {
  (every line in lines {
    book.outings.get(line.outing) is some(outing)
      and line.date == outing.date
      and line.credit == outing.credit(member, book.ridge)
  })
    and (every id, outing in book.outings {
      if outing.party.has(member) {
        any line in lines { line.outing == id }
      }
    })
    and (every later in 0..lines.size {
      every earlier in 0..later {
        lines[earlier].outing != lines[later].outing and not lines[later].date < lines[earlier].date
      }
    })
    and every at, line in lines {
      line.new_meters == meters_beyond(lines[..at].map(it => it.credit), line.credit)
    }
}

pub fn history_of(book: Book, member: MemberId) -> List<HistoryLine> {
  claim is_history(result, book, member)

  var lines = List<HistoryLine>(), earlier = List<Span>()
  in_order = book.outings.keys().sorted_by(id => (book.outings[id].date, Int(id)))
  for at, id in in_order {
    invariant earlier == lines.map(it => it.credit)
    invariant every line in lines {
      any done in 0..at { line.outing == in_order[done] }
    }

    invariant every done in 0..at {
      if book.outings[in_order[done]].party.has(member) {
        any line in lines { line.outing == in_order[done] }
      }
    }

    outing = book.outings[id]
    credit = outing.credit(member, book.ridge) else continue
    new_meters = length_beyond(earlier, credit)
    lines.push(HistoryLine { outing: id, date: outing.date, credit, new_meters })
    earlier.push(credit)
  }

  lines
}

// Whether the member had walked this meter on an outing before the one with this date and id.
// With no id, that's any outing up to the end of that day.
spec fn had_walked(
  book: Book,
  member: MemberId,
  meter: Int,
  date: time.Date,
  id: OutingId?,
) -> Bool {
  any other_id, other in book.outings {
    other_id != id
      and (other.date < date
        or (other.date == date and if id is some(known) { Int(other_id) < Int(known) }))
      and other.credit(member, book.ridge) is some(credit)
      and credit.covers(meter)
  }
}

// What a member was missing as they set out on an outing. One that has no id yet comes after any
// others on its date.
fn gaps_before(book: Book, member: MemberId, date: time.Date, id: OutingId?) -> List<Span> {
  claim every meter: Int {
    is_covered(result, meter)
      == (book.ridge.includes(meter) and not had_walked(book, member, meter, date, id))
  }

  claim are_apart(result)

  whole = book.ridge.extent() else return []
  place = (date, id.map(known => Int(known)) else Int.max_value())
  earlier = book.outings.filter_map((other_id, other) => {
    is_earlier = other_id != id and (other.date, Int(other_id)) < place
    if is_earlier { other.credit(member, book.ridge) } else { none }
  })

  gaps_in(whole, earlier)
}

// What an outing gives one member, beyond the outings that came before it.
pub data Preview { credit: Span, new_meters: Int, is_finishing: Bool }

// `id` is none for an outing that hasn't been saved yet. It returns none if the member didn't come,
// or if their part doesn't fit the route.
pub fn preview_of(book: Book, member: MemberId, outing: Outing, id: OutingId?) -> Preview? {
  claim (result is not none)
    == (outing.party.get(member) is some(attendance) and outing.allows(attendance, book.ridge))
  claim if result is some(preview) { preview.credit == outing.credit(member, book.ridge) }

  // It's a finish if this is the outing that closes their last gap.
  claim if result is some(preview) {
    preview.is_finishing
      == (preview.new_meters > 0 and every meter: Int {
        if book.ridge.includes(meter) {
          had_walked(book, member, meter, outing.date, id) or preview.credit.covers(meter)
        }
      })
  }

  claim if result is some(preview) {
    preview.new_meters == range_list(preview.credit.start, preview.credit.end)
      .count(meter => not had_walked(book, member, meter, outing.date, id))
  }

  if not outing.allows(try outing.party.get(member), book.ridge) { return none }
  credit = try outing.credit(member, book.ridge)
  gaps = gaps_before(book, member, outing.date, id)
  new_ridge = parts_inside(credit, gaps)
  prove every meter: Int {
    if credit.covers(meter) { book.ridge.includes(meter) }
  }

  prove are_apart(new_ridge)
  prove every meter: Int {
    is_covered(new_ridge, meter) == (credit.covers(meter) and is_covered(gaps, meter))
  }

  proof coverage.length_counts_meters(new_ridge, credit.start, credit.end)
  proof count_same(
    range_list(credit.start, credit.end),
    meter => is_covered(new_ridge, meter),
    meter => not had_walked(book, member, meter, outing.date, id),
  )
  Preview {
    credit,
    new_meters: total_length(new_ridge),
    is_finishing: closes_every_gap(credit, gaps),
  }
}

// Whoever is told that an outing finishes the ridge is a finisher once it's saved. The conditions
// are what the book claims when it adds or corrects the outing with this id.
pub proof fn promised_finish_is_real(before: Book, after: Book, member: MemberId, id: OutingId) {
  require after.outings.has(id) and has_same_outings_but(id, after, before)
  require identical(after.ridge.waypoints, before.ridge.waypoints)

  spec outing = after.outings[id]
  spec known_as = if before.outings.has(id) { some(id) } else { none }
  claim if preview_of(before, member, outing, known_as) returns some(preview)
      and preview.is_finishing {
    progress_of(after, member).is_finished()
  }

  prove every other_id, other in before.outings {
    every meter: Int {
      if other_id != id
          and other.credit(member, before.ridge) is some(credit)
          and credit.covers(meter) {
        after.has_walked(member, meter)
      }
    }
  } by {
    credit_is_walked(after, member, other_id, before.ridge)
  }

  credit_is_walked(after, member, id, before.ridge)
  prove has_same_ridge(before, after)
  if outing.credit(member, before.ridge) is some(credit) {
    prove after.ridge.includes(credit.start)
  }
}

spec fn had_finished_by(book: Book, member: MemberId, date: time.Date) -> Bool {
  every meter: Int {
    if book.ridge.includes(meter) { had_walked(book, member, meter, date, none) }
  }
}

// The day on which a finisher closed their last gap.
pub fn finished_on(book: Book, member: MemberId) -> time.Date? {
  claim (result is not none) == progress_of(book, member).is_finished()
  claim if result is not none {
    every meter: Int {
      if book.ridge.includes(meter) { book.has_walked(member, meter) }
    }
  }

  // They had walked it all by the end of that day, and of no earlier one.
  claim if result is some(finish) {
    every date: time.Date { had_finished_by(book, member, date) == not date < finish }
  }

  if not progress_of(book, member).is_finished() { return none }
  lines = history_of(book, member)
  proof last_new_line_is_the_finish(lines, book, member)
  lines.last_where(line => line.new_meters > 0)?.date
}
