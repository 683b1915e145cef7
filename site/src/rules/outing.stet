// One day's walk, and the part of it that each member is credited with.
import time
import ./member { MemberId }
import ./refusal { Refusal }
import ./ridge { Ridge, TrailId, WaypointId }
import ./span { Span }

pub type OutingId = distinct Int

// Both are none for someone who walked the whole way.
pub data Attendance { joined_at: WaypointId? = none, left_at: WaypointId? = none }

// The party came onto the ridge at `from` and left it at `to`, which may be in either direction.
pub data Outing {
  date: time.Date,
  from: WaypointId,
  to: WaypointId,
  way_up: TrailId? = none,
  way_down: TrailId? = none,
  party: Map<MemberId, Attendance>,
  note: Text = "",
}

// The part of the ridge that the party walked.
pub fn Outing.route(self, ridge: Ridge) -> Span? {
  Span.between(try ridge.position_of(@from), try ridge.position_of(@to))
}

// The part of the ridge that one member walked. It's none if they didn't come.
pub fn Outing.credit(self, member: MemberId, ridge: Ridge) -> Span? {
  // Nobody is credited with ridge that the party didn't walk, or with a day that they missed.
  claim if @problem(ridge) is none and result is some(credit) {
    @party.has(member) and @route(ridge) is some(route) and route.contains(credit)
  }

  claim if @problem(ridge) is none and @party.has(member) { result is not none }

  attendance = try @party.get(member)
  joined = try ridge.position_of(attendance.joined_at else @from)
  left = try ridge.position_of(attendance.left_at else @to)
  Span.between(joined, left)
}

// Whether the outing passes both places, and reaches the one where they joined first.
pub fn Outing.allows(self, attendance: Attendance, ridge: Ridge) -> Bool {
  from = ridge.position_of(@from) else return false
  to = ridge.position_of(@to) else return false
  joined = ridge.position_of(attendance.joined_at else @from) else return false
  left = ridge.position_of(attendance.left_at else @to) else return false
  from <= joined < left <= to or from >= joined > left >= to
}

// Why this couldn't have happened on the ridge. It's none if it could.
pub fn Outing.problem(self, ridge: Ridge) -> Refusal? {
  // Someone came, any side trail joins at its own end, and each member walked some of the route in
  // the party's direction. Nothing more is asked.
  claim (result is none)
    == (@route(ridge) is some(route)
      and (if @way_up is some(id) { ridge.trails.get(id)?.junction == @from })
      and (if @way_down is some(id) { ridge.trails.get(id)?.junction == @to })
      and @party.size > 0
      and every _, attendance in @party {
        ridge.position_of(attendance.joined_at else @from) is some(joined)
          and ridge.position_of(attendance.left_at else @to) is some(left)
          and Span.between(joined, left) is some(part)
          and route.contains(part)
          and (joined < left) == (ridge.position_of(@from) == route.start)
      })

  if not ridge.waypoints.has(@from) or not ridge.waypoints.has(@to) { return :gone }
  if @from == @to { return :goes_nowhere }
  if not joins_at(@way_up, @from, ridge) or not joins_at(@way_down, @to, ridge) {
    return :wrong_trail
  }

  if @party.is_empty() { return :nobody_came }
  if not @party.all((_, attendance) => @allows(attendance, ridge)) { return :off_the_route }
  none
}

pub spec fn Outing.names_waypoint(self, id: WaypointId) -> Bool {
  @from == id
    or @to == id
    or any _, attendance in @party { attendance.joined_at == id or attendance.left_at == id }
}

fn joins_at(trail: TrailId?, waypoint: WaypointId, ridge: Ridge) -> Bool {
  id = trail else return true
  ridge.trails.get(id)?.junction == waypoint
}
