// Turns a planned day into an outing, once it has been walked.
import time
import ./book { Book }
import ./outing { Outing, OutingId }
import ./planned_day { PlannedDay }
import ./refusal { Refusal }

// `day` is as the secretary last saw it. The outing is what really happened, which may differ.
pub fn record_day(
  edit book: Book,
  day: PlannedDay,
  outing: Outing,
  today: time.Date,
) -> ignorable OutingId {
  planned = book.day_on(day.date) else fail Refusal.gone
  if planned != day { fail Refusal.changed }
  id = book.add_outing(outing, today)
  book.remove_day(day.date)
  id
}
