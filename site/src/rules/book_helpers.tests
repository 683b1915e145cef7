// Helpers for building a book in a test, whichever club it's for.
import time
import ./book { Book }
import ./member { MemberId }
import ./outing { Attendance, Outing }
import ./planned_day { PlannedDay }
import ./ridge { Trail, TrailId, WaypointId }
import ./season { MonthDay, Season }
import ./span { Span }

// A page test's clock starts on this date too.
pub const today = time.Date { year: 2027, month: 3, day: 1 }

// An outing in May 2026, on which everyone walked the whole way.
pub fn walk(from: WaypointId, to: WaypointId, party: [MemberId], day: time.Day = 1) -> Outing {
  Outing {
    date: time.Date { year: 2026, month: 5, day },
    from,
    to,
    party: Map.of(party, member => (member, Attendance {})),
  }
}

pub fn km(start: Int, end: Int) -> Span { Span { start: start * 1000, end: end * 1000 } }

pub fn season(from: (Int, Int), to: (Int, Int)) -> Season {
  Season {
    from: MonthDay.of(from.0, from.1) else panic("no year has that day"),
    to: MonthDay.of(to.0, to.1) else panic("no year has that day"),
  }
}

pub fn set_seasons(edit book: Book, id: TrailId, closed_seasons: List<Season>) {
  book.correct_trail(id, Trail { ..book.ridge.trails[id], closed_seasons })
}

pub fn set_closed(edit book: Book, id: TrailId, is_closed: Bool) {
  book.correct_trail(id, Trail { ..book.ridge.trails[id], is_closed })
}

pub fn in_2027(month: time.Month, day: time.Day) -> time.Date {
  time.Date { year: 2027, month, day }
}

pub fn plan(date: time.Date, way_up: TrailId, way_down: TrailId) -> PlannedDay {
  PlannedDay { date, way_up, way_down }
}
