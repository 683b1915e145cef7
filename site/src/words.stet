// How distances and places are written, so that every screen writes them alike.
import locale
import time
import ./rules/planned_day { PlanRefusal }
import ./rules/planner { Proposal }
import ./rules/ridge { Ridge, WaypointId }
import ./rules/season { MonthDay, Season }
import ./rules/span { Span }
import ./rules/trip { Effort }

// It's never rounded, so a short gap can't show as 0.0 km.
pub fn km_number(meters: Int) -> Text {
  decimals = if meters % 100 == 0 { 1 } else if meters % 10 == 0 { 2 } else { 3 }
  locale.number(F64(meters) / 1000.0, decimals: decimals)
}

pub fn km(meters: Int) -> Text { "{km_number(meters)} km" }

pub fn height(meters: Int) -> Text { "{locale.number(meters)} m" }

pub fn gaps(count: Int) -> Text { count.with_noun("gap", "gaps") }

// Names a span by the waypoints at its ends.
pub fn span_name(ridge: Ridge, span: Span) -> Text {
  waypoints = ridge.along(span)
  "{waypoints.first()?.name else ""} – {waypoints.last()?.name else ""}"
}

pub fn waypoint_name(ridge: Ridge, id: WaypointId) -> Text { ridge.waypoints.get(id)?.name else "" }

// Names a walk in the direction that it goes.
pub fn route_name(ridge: Ridge, from: WaypointId, to: WaypointId) -> Text {
  "{waypoint_name(ridge, from)} → {waypoint_name(ridge, to)}"
}

pub fn effort(day: Effort) -> Text { "{km(day.distance)}, {height(day.climb)} of climb" }

pub fn seasons(closed: [Season]) -> Text {
  locale.list(closed.map(season => "{month_day(season.from)} to {month_day(season.to)}"))
}

fn month_day(end: MonthDay) -> Text { "{locale.month_name(end.month)} {end.day}" }

pub fn date(day: time.Date) -> Text { locale.date(day, :long) }

pub fn are_shut(trails: [Text]) -> Text {
  "{locale.list(trails)} {if trails.size == 1 { "is" } else { "are" }} shut"
}

pub fn plan_refusal(reason: PlanRefusal) -> Text {
  match reason {
    :date_passed => "That date has passed. Choose today or a later date."
    :date_taken => "Another day is already planned for that date."
    :not_later(present) => "The new date has to be after {date(present)}."
    :too_far_ahead => "Those dates run past the year 9999."
    :same_junction => "The way up and the way down have to join the ridge at different waypoints."
    :shut(trails, day) => "{are_shut(trails)} on {date(day)}."
    :would_be_shut(trails, from, to) =>
      "The day of {date(from)} would move to {date(to)}, when {are_shut(trails)}."
    :trail_in_use(earliest) =>
      "The day planned for {date(earliest)} uses this trail. Change the programme first."
  }
}

pub const climb_caveat =
  "Climb is counted from waypoint to waypoint, so the real climb may be more."

// A club that's still breaking new ground closes no gaps, and "0 gaps" would sound like no use.
pub fn payoff(proposal: Proposal) -> Text {
  if proposal.gaps_closed > 0 { return "Closes {gaps(proposal.gaps_closed)}" }
  split = proposal.gains.sum(gain => gain.gaps_split)
  shortened = proposal.gains.sum(gain => gain.new_ridge.size) - split
  match (shortened, split) {
    (_, 0) => "Shortens {gaps(shortened)}"
    (0, _) => "Splits {gaps(split)}"
    else => "Shortens {gaps(shortened)}, splits {split}"
  }
}

pub fn new_ridge(proposal: Proposal) -> Text { "{km(proposal.new_meters)} of new ridge in all" }
