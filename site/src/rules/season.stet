// The times of year when a side trail is shut, as for the risk of fire.
import time

// A day that comes round each year. February 29 is one, though most years skip it.
pub data MonthDay { month: time.Month, day: time.Day } where day <= most_days_in(month)

table most_days_in(month: time.Month) -> Int {
  2                 => 29
  4 or 6 or 9 or 11 => 30
  else              => 31
}

// Returns none for a day that no year has, such as April 31.
pub fn MonthDay.of(month: Int, day: Int) -> MonthDay? {
  known_month = try time.Month.of(month)
  if not 1 <= day <= most_days_in(known_month) { return none }
  MonthDay { month: known_month, day }
}

// Both ends are included. If `to` comes before `from`, the season crosses New Year.
pub data Season { from: MonthDay, to: MonthDay }

// How far it is on to the next such day, on a dial that has 31 places for every month.
spec fn places_until(from: MonthDay, month: Int, day: Int) -> Int {
  ((month - from.month) * 31 + day - from.day).floor_mod(12 * 31)
}

pub fn Season.covers(self, date: time.Date) -> Bool {
  // Going on from its first day, the date comes no later than its last.
  claim result
    == (places_until(@from, date.month, date.day) <= places_until(@from, @to.month, @to.day))

  first = (@from.month, @from.day)
  last = (@to.month, @to.day)
  day = (date.month, date.day)
  if first <= last { first <= day and day <= last } else { first <= day or day <= last }
}
