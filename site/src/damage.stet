// Says what's wrong with a book that was refused, so that it can be mended. It has no say in which
// books are refused. The claims on Book and Ridge decide that.
import json { Json }
import time
import unicode
import ./rules/member { MemberId }
import ./rules/outing { Outing, OutingId }
import ./rules/refusal { Refusal }
import ./rules/ridge { Ridge, TrailId, Waypoint, WaypointId }
import ./rules/season { MonthDay }
import ./words

// These are the parts of a book that each check needs, without the rule that it's checking.
data Named { name: Text }
data Roll is Json { members: Map<MemberId, Named> }

data UncheckedMonthDay { month: Int, day: Int }
data UncheckedSeason { from: UncheckedMonthDay, to: UncheckedMonthDay }

data UncheckedTrail {
  name: Text,
  junction: WaypointId? = none,
  closed_seasons: List<UncheckedSeason> = [],
}

data UncheckedRidge {
  waypoints: Map<WaypointId, Waypoint> = Map(),
  trails: Map<TrailId, UncheckedTrail> = Map(),
}

data Places is Json { ridge: UncheckedRidge }

data Walks is Json { ridge: Ridge, members: Map<MemberId, Named>, outings: Map<OutingId, Outing> }

data UncheckedDay {
  date: Text,
  way_up: TrailId? = none,
  way_down: TrailId? = none,
  away: List<MemberId> = [],
}

data Plans is Json { ridge: Ridge, members: Map<MemberId, Named>, days: List<UncheckedDay> }

data Stored<T> { book: T }

Stored<T: Json> is Json

// One reason, as a sentence. It's none for any other damage, such as a file that's cut off.
pub fn reason_for(text: Str) -> Text? {
  fault_in_roll(text) else fault_in_ridge(text) else fault_in_outings(text) else fault_in_days(text)
}

// The text may be a backup, or a book as the browser stores it.
fn read_part<T: Json + Copy + Owned>(text: Str) -> T? {
  json.try_decode<T>(text) else json.try_decode<Stored<T>>(text)?.book
}

fn fault_in_roll(text: Str) -> Text? {
  var names = Map<Text, Text>()
  for _, member in (try read_part<Roll>(text)).members {
    name_key = unicode.name_key(member.name)
    if names.get(name_key) is some(name) { return "Two members share the name “{name}”." }
    names[name_key] = member.name
  }

  none
}

fn fault_in_ridge(text: Str) -> Text? {
  ridge = (try read_part<Places>(text)).ridge
  var names = Map<Int, Text>()
  for _, waypoint in ridge.waypoints {
    Waypoint { name, position, .. } = waypoint
    if names.get(position) is some(other) {
      return "The waypoints “{other}” and “{name}” are both at km {words.km_number(position)}."
    }

    names[position] = name
  }

  for _, trail in ridge.trails {
    ends = trail.closed_seasons.flat_map(season => [season.from, season.to])
    if ends.any(end => MonthDay.of(end.month, end.day) is none) {
      return "The side trail “{trail.name}” has a season with a day that no year has."
    }

    if trail.junction is some(id) and ridge.waypoints.has(id) { continue }
    return "The side trail “{trail.name}” has no junction on the ridge."
  }

  none
}

fn fault_in_outings(text: Str) -> Text? {
  Walks { ridge, members, outings } = try read_part<Walks>(text)
  for _, outing in outings {
    fault = match outing.problem(ridge) {
      some(problem) => misfit(problem)
      none if outing.party.all((member, _) => members.has(member)) => continue
      none => "names someone who isn't a member"
    }

    return "The outing of {words.date(outing.date)} {fault}."
  }

  none
}

table misfit(problem: Refusal) -> Str {
  :gone          => "names a waypoint that isn't on the ridge"
  :goes_nowhere  => "starts and finishes at the same waypoint"
  :wrong_trail   => "has a side trail that doesn't fit its route"
  :nobody_came   => "has nobody on it"
  :off_the_route => "has someone whose part doesn't fit its route"
  else           => "doesn't fit the ridge"
}

fn fault_in_days(text: Str) -> Text? {
  plans = try read_part<Plans>(text)
  for day in plans.days {
    date =
      time.Date.parse(day.date) else return "A day is planned for “{day.date}”, which isn't a date."
    (up, down) = (junction_of(day.way_up, plans.ridge), junction_of(day.way_down, plans.ridge))
    fault = if plans.days.count(other => other.date == day.date) > 1 {
      "shares its date with another"
    } else if up is none or down is none {
      "names a side trail that isn't in the book"
    } else if up == down {
      "goes up and down at the same junction"
    } else if not day.away.all(member => plans.members.has(member)) {
      "names someone who isn't a member"
    } else {
      continue
    }

    return "The day planned for {words.date(date)} {fault}."
  }

  none
}

fn junction_of(trail: TrailId?, ridge: Ridge) -> WaypointId? {
  ridge.trails.get(try trail)?.junction
}
