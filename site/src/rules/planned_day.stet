// A day that the club means to walk. It earns nobody anything until an outing is recorded.
import time
import ./member { MemberId }
import ./refusal { Refusal }
import ./ridge { Ridge, TrailId }

// No two days in a book share a date, so a day is known by its date.
pub data PlannedDay {
  key date: time.Date,
  way_up: TrailId,
  way_down: TrailId,
  away: List<MemberId> = [],
}

pub fn PlannedDay.uses(self, trail: TrailId) -> Bool { @way_up == trail or @way_down == trail }

pub fn PlannedDay.later_by(self, days: Int) -> PlannedDay {
  PlannedDay { ..self, date: @date.plus_days(days) else fail Refusal.too_far_ahead }
}

// Both its trails are there, with some ridge between them.
pub fn PlannedDay.fits(self, ridge: Ridge) -> Bool {
  ridge.trails.get(@way_up) is some(up)
    and ridge.trails.get(@way_down) is some(down)
    and up.junction != down.junction
}

// Neither trail is marked Closed, or has a season that covers the date.
pub spec fn are_open(way_up: TrailId, way_down: TrailId, date: time.Date, ridge: Ridge) -> Bool {
  every id, trail in ridge.trails {
    if id == way_up or id == way_down {
      not trail.is_closed and every season in trail.closed_seasons { not season.covers(date) }
    }
  }
}

// The calendar has a date that's this many days after its own, and its trails are open then.
pub spec fn PlannedDay.is_open_after(self, days: Int, ridge: Ridge) -> Bool {
  @date.plus_days(days) is some(later) and are_open(@way_up, @way_down, later, ridge)
}

// The names of its trails that are shut on its date.
pub fn PlannedDay.shut_trails(self, ridge: Ridge) -> List<Text> {
  claim result.is_empty() == are_open(@way_up, @way_down, @date, ridge)

  var names = List<Text>()
  for id in [@way_up, @way_down] {
    if ridge.trails.get(id) is some(trail) and trail.is_shut_on(@date) { names.push(trail.name) }
  }

  names
}
