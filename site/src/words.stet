// How distances, dates, places and refusals are written, so that every screen writes them alike.
import locale
import time
import ./rules/planner { Gain, Proposal }
import ./rules/refusal { Refusal }
import ./rules/ridge { Ridge, TrailId, WaypointId }
import ./rules/season { MonthDay, Season }
import ./rules/span { Span, total_length }
import ./rules/trip { Effort, Trip }

// It's never rounded, so a short gap can't show as 0.0 km.
pub fn km_number(meters: Int) -> Text {
  decimals = if meters % 100 == 0 { 1 } else if meters % 10 == 0 { 2 } else { 3 }
  locale.number(F64(meters) / 1000.0, decimals: decimals)
}

pub fn km(meters: Int) -> Text { "{km_number(meters)} km" }

pub fn height(meters: Int) -> Text { "{locale.number(meters)} m" }

pub fn gaps(count: Int) -> Text { count.with_noun("gap", "gaps") }

// Names a span by the waypoints at its ends.
pub fn span_name(ridge: Ridge, span: Span) -> Text {
  waypoints = ridge.along(span)
  "{waypoints.first()?.name else ""} – {waypoints.last()?.name else ""}"
}

pub fn waypoint_name(ridge: Ridge, id: WaypointId) -> Text { ridge.waypoints.get(id)?.name else "" }

// Names a walk in the direction that it goes.
pub fn route_name(ridge: Ridge, from: WaypointId, to: WaypointId) -> Text {
  "{waypoint_name(ridge, from)} → {waypoint_name(ridge, to)}"
}

pub fn access(ridge: Ridge, trip: Trip) -> Text {
  "Start at {trail_name(ridge, trip.way_up)}, finish at {trail_name(ridge, trip.way_down)}"
}

fn trail_name(ridge: Ridge, id: TrailId) -> Text {
  trail = ridge.trails.get(id) else return ""
  if trail.length == 0 { trail.name } else { "{trail.name} ({km(trail.length)} side trail)" }
}

pub fn effort(day: Effort) -> Text { "{km(day.distance)}, {height(day.climb)} of climb" }

pub fn seasons(closed: [Season]) -> Text {
  locale.list(closed.map(season => "{month_day(season.from)} to {month_day(season.to)}"))
}

fn month_day(end: MonthDay) -> Text { "{locale.month_name(end.month)} {end.day}" }

pub fn date(day: time.Date) -> Text { locale.date(day, :long) }

pub fn are_shut(trails: [Text]) -> Text {
  "{locale.list(trails)} {if trails.size == 1 { "is" } else { "are" }} shut"
}

pub fn refusal(reason: Refusal) -> Text {
  match reason {
    :gone => "That's no longer in the book. It may have been removed in another tab."
    :changed => "That has changed since this form was opened, perhaps in another tab. Cancel, and open it again."
    :no_name => "The name can't be blank."
    :position_taken => "There's already a waypoint at that distance."
    :passes_a_neighbor => "A waypoint has to stay between its neighbors. To put it elsewhere, remove it and add it again."
    :has_trails => "A side trail joins the ridge there. Move or remove the trail first."
    :named_by_outing => "An outing in the book depends on that. Change the outing first."
    :goes_nowhere => "An outing has to start and finish at different waypoints."
    :wrong_trail => "That side trail doesn't join the ridge at that waypoint."
    :nobody_came => "Tick at least one member who came."
    :off_the_route => "Each member has to join and go down on the day's route, and in that order."
    :not_yet_walked => "That day hasn't come yet. Record an outing once it has been walked."
    :name_taken => "Another member has that name. Add something that tells them apart."
    :has_outings =>
      "They've been on outings, so they stay in the book. Mark them as resting instead."
    :date_passed => "That date has passed. Choose today or a later date."
    :date_taken => "Another day is already planned for that date."
    :not_later(present) => "The new date has to be after {date(present)}."
    :too_far_ahead => "Those dates run past the year 9999."
    :same_junction => "The way up and the way down have to join the ridge at different waypoints."
    :shut(trails, day) => "{are_shut(trails)} on {date(day)}."
    :would_be_shut(trails, from, to) =>
      "The day of {date(from)} would move to {date(to)}, when {are_shut(trails)}."
    :trail_in_use(earliest) =>
      "The day planned for {date(earliest)} uses this trail. Change the programme first."
    :not_picked(typed) => "“{typed}” hasn't been picked under “Who'll be away”. Pick a member from the list, or clear it."
    :impossible_season(number) => "Season {number} has a day that its month never has."
    :unreadable_line(number, line) =>
      "Line {number} isn't a name, a distance and a height: “{line}”"
    :line_taken(number, line) =>
      "Line {number} is at a distance where there's already a waypoint: “{line}”"
    :damaged_backup(fault) => "That backup can't be restored. {fault} Nothing was changed."
    :not_a_backup =>
      "That file isn't a backup of a section book, or it's damaged. Nothing was changed."
  }
}

pub const climb_caveat =
  "Climb is counted from waypoint to waypoint, so the real climb may be more."

// A club that's still breaking new ground closes no gaps, and "0 gaps" would sound like no use.
pub fn payoff(proposal: Proposal) -> Text {
  if proposal.gaps_closed > 0 { return "Closes {gaps(proposal.gaps_closed)}" }
  split = proposal.gains.sum(gain => gain.gaps_split)
  shortened = proposal.gains.sum(gain => gain.new_ridge.size) - split
  match (shortened, split) {
    (_, 0) => "Shortens {gaps(shortened)}"
    (0, _) => "Splits {gaps(split)}"
    else => "Shortens {gaps(shortened)}, splits {split}"
  }
}

pub fn new_ridge(proposal: Proposal) -> Text { "{km(proposal.new_meters)} of new ridge in all" }

// What a trip does for one member.
pub fn outcome(gain: Gain) -> Text {
  effect = if gain.is_finishing {
    "finishes the ridge"
  } else if gain.gaps_closed > 0 {
    "closes {gaps(gain.gaps_closed)}"
  } else if gain.gaps_split > 0 {
    "splits {gaps(gain.gaps_split)}"
  } else {
    "shortens {gaps(gain.new_ridge.size)}"
  }

  "{effect}, {km(total_length(gain.new_ridge))}"
}
