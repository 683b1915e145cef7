// Turns a planned day into an outing, once it has been walked.
import time
import ./book { Book, has_same_outings_but, has_same_ridge }
import ./member { MemberId }
import ./outing { Outing, OutingId }
import ./planned_day { PlannedDay }
import ./refusal { Refusal }

// `day` is as the secretary last saw it. The outing is what really happened, which may differ.
pub fn record_day(
  edit book: Book,
  day: PlannedDay,
  outing: Outing,
  today: time.Date,
) -> ignorable OutingId {
  claim succeeds == ((old book).days.has(day) and (old book).can_record(outing, today))
  claim if fails { identical(book, old book) }
  claim if succeeds {
    book.days == (old book).days.filter(other => other.date != day.date)
      and identical(book.outings[result], outing)
      and not (old book).outings.has(result)
      and has_same_outings_but(result, book, old book)
  }

  // Those who came gain just their own part of it.
  claim has_same_ridge(book, old book)
  claim if succeeds {
    every member: MemberId {
      every meter: Int {
        book.has_walked(member, meter)
          == ((old book).has_walked(member, meter)
            or (outing.credit(member, book.ridge) is some(credit) and credit.covers(meter)))
      }
    }
  }

  planned = book.day_on(day.date) else fail Refusal.gone
  if planned != day { fail Refusal.changed }
  id = book.add_outing(outing, today)
  book.remove_day(day.date)
  id
}
