// How far each member has got, worked out from the book's outings.
import time
import ./book { Book, has_same_ridge, has_same_walks }
import ./coverage { are_apart, gaps_in, is_covered }
import ./member { MemberId }
import ./outing { OutingId }
import ./span { Span, total_length }

// A gap is an unbroken run of ridge that's still to walk. `walked` and `missing` are in meters.
pub data Progress { gaps: List<Span>, walked: Int, missing: Int }

pub fn progress_of(book: Book, member: MemberId) -> Progress {
  // The gaps are exactly the ridge that they haven't walked.
  claim every meter: Int {
    is_covered(result.gaps, meter)
      == (book.ridge.includes(meter) and not book.has_walked(member, meter))
  }

  claim are_apart(result.gaps)
  claim result.missing == total_length(result.gaps)

  // Each meter counts once, however often it was walked.
  claim match book.ridge.extent() {
    some(whole) => result.walked + result.missing == whole.length()
      and result.walked
        == range_list(whole.start, whole.end).count(meter => book.has_walked(member, meter))
    none => result.walked == 0 and result.missing == 0
  }

  // Nobody is a finisher while a gap remains, and everyone who has walked it all is one.
  claim result.is_finished()
    == (book.ridge.extent() is not none and every meter: Int {
      if book.ridge.includes(meter) { book.has_walked(member, meter) }
    })

  whole = book.ridge.extent() else return Progress { gaps: [], walked: 0, missing: 0 }
  gaps = gaps_in(whole, credits_of(book, member))
  missing = total_length(gaps)
  proof coverage.length_counts_meters(gaps, whole.start, whole.end)
  Progress { gaps, walked: whole.length() - missing, missing }
}

// The book's changes claim to leave the walks and the ridge as they were. Then so is all that a
// member is told: each gap, the distances and the finish.
pub proof fn same_walks_give_same_progress(before: Book, after: Book, member: MemberId) {
  require has_same_walks(before, after) and has_same_ridge(before, after)
  claim progress_of(before, member) == progress_of(after, member)

  if before.ridge.extent() is some(whole) {
    prove after.ridge.includes(whole.start) and after.ridge.includes(whole.end - 1)
  }

  if after.ridge.extent() is some(whole) {
    prove before.ridge.includes(whole.start) and before.ridge.includes(whole.end - 1)
  }

  prove before.ridge.extent() == after.ridge.extent()
  coverage.same_meters_make_same_spans(
    progress_of(before, member).gaps,
    progress_of(after, member).gaps,
  )
}

fn credits_of(book: Book, member: MemberId) -> List<Span> {
  claim every meter: Int { is_covered(result, meter) == book.has_walked(member, meter) }

  book.outings.filter_map((_, outing) => outing.credit(member, book.ridge))
}

// A book with no ridge yet has no gaps, but it has no finishers either.
pub fn Progress.is_finished(self) -> Bool { @gaps.is_empty() and @walked > 0 }

// It's rounded down, so that it never says 100 while anything is missing.
pub fn Progress.percent(self) -> Int {
  claim if @missing > 0 { result < 100 }

  if @walked <= 0 { 0 } else { @walked * 100 / (@walked + @missing) }
}

// One line of a member's history. `new_meters` leaves out what they had walked before.
pub data Day { outing: OutingId, date: time.Date, credit: Span, new_meters: Int }

// A member's outings, oldest first.
pub fn history_of(book: Book, member: MemberId) -> List<Day> {
  var days = List<Day>(), earlier = List<Span>()
  for id in book.outings.keys().sorted_by(id => (book.outings[id].date, Int(id))) {
    outing = book.outings[id]
    credit = outing.credit(member, book.ridge) else continue
    new_meters = total_length(gaps_in(credit, earlier))
    days.push(Day { outing: id, date: outing.date, credit, new_meters })
    earlier.push(credit)
  }

  days
}

// What a member was missing as they set out on an outing. One that has no id yet comes after any
// others on its date.
pub fn gaps_before(book: Book, member: MemberId, date: time.Date, id: OutingId?) -> List<Span> {
  whole = book.ridge.extent() else return []
  place = (date, id.map(known => Int(known)) else Int.max_value())
  earlier = book.outings.filter_map((other_id, other) => {
    is_earlier = other_id != id and (other.date, Int(other_id)) < place
    if is_earlier { other.credit(member, book.ridge) } else { none }
  })

  gaps_in(whole, earlier)
}

// The day on which a finisher closed their last gap.
pub fn finished_on(book: Book, member: MemberId) -> time.Date? {
  claim if result is not none {
    every meter: Int {
      if book.ridge.includes(meter) { book.has_walked(member, meter) }
    }
  }

  if not progress_of(book, member).is_finished() { return none }
  history_of(book, member).last_where(day => day.new_meters > 0)?.date
}
