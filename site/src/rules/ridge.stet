// The ridge's waypoints, and the side trails that lead up to them.
import json { Json }
import time
import ./refusal { Refusal }
import ./season { Season }
import ./span { Position, Span, longest_ridge }

pub const lowest_height = -500
pub const highest_height = 9000

pub type WaypointId = distinct Int
pub type TrailId = distinct Int

// Heights, distances and climbs are all in meters.
pub type Height = Int where lowest_height <= it <= highest_height
pub type Distance = Int where 0 <= it <= longest_ridge

pub data Waypoint { name: Text, position: Position, height: Height }

// `climb` is from the road up to the junction. Where a road crosses the ridge, that and the length
// are both 0.
pub data Trail {
  name: Text,
  junction: WaypointId,
  length: Distance,
  climb: Distance,
  is_closed: Bool = false,
  closed_seasons: List<Season> = [],
}

pub fn Trail.is_shut_on(self, date: time.Date) -> Bool {
  claim result == (@is_closed or any season in @closed_seasons { season.covers(date) })

  @is_closed or @closed_seasons.any(season => season.covers(date))
}

pub type Ridge {
  pub readonly waypoints: Map<WaypointId, Waypoint> = Map(),
  pub readonly trails: Map<TrailId, Trail> = Map(),
  next_id: Int = 1,
}
  // allow(slow-guard): Even a ridge of 700 km has only a few hundred waypoints.
  claim every a, first in @waypoints {
    every b, second in @waypoints { a == b or first.position != second.position }
  }
  claim every _, trail in @trails { @waypoints.has(trail.junction) }
  claim every id, _ in @waypoints { Int(id) < @next_id }
  claim every id, _ in @trails { Int(id) < @next_id }

pub Ridge is Json

pub fn Ridge.new() -> Ridge { Ridge {} }

pub fn Ridge.position_of(self, id: WaypointId) -> Position? { @waypoints.get(id)?.position }

// A meter is part of the ridge if there's a waypoint on each side of it.
pub spec fn Ridge.includes(self, meter: Int) -> Bool {
  (any _, waypoint in @waypoints { waypoint.position <= meter })
    and (any _, waypoint in @waypoints { meter < waypoint.position })
}

// From the first waypoint to the last. It takes two waypoints to make a ridge.
pub fn Ridge.extent(self) -> Span? {
  claim every meter: Int {
    (result is some(whole) and whole.covers(meter)) == @includes(meter)
  }

  positions = @waypoints.values().map(waypoint => waypoint.position)
  Span.between(try positions.min(), try positions.max())
}

pub fn Ridge.in_order(self) -> List<(WaypointId, Waypoint)> {
  @waypoints.map((id, waypoint) => (id, waypoint)).sorted_by(((_, waypoint)) => waypoint.position)
}

// The waypoints on a span, in order, including any at its ends.
pub fn Ridge.along(self, span: Span) -> List<Waypoint> {
  claim every waypoint in result {
    @waypoints.values().has(waypoint) and span.start <= waypoint.position <= span.end
  }

  claim every _, waypoint in @waypoints {
    if span.start <= waypoint.position <= span.end { result.has(waypoint) }
  }

  claim every later in 0..result.size {
    every earlier in 0..later { result[earlier].position < result[later].position }
  }

  @waypoints.values()
    .filter(waypoint => span.start <= waypoint.position <= span.end)
    .sorted_by(waypoint => waypoint.position)
}

// A stretch runs from one waypoint to the next.
spec fn Ridge.is_stretch(self, from: Waypoint, to: Waypoint) -> Bool {
  @waypoints.values().has(from)
    and @waypoints.values().has(to)
    and from.position < to.position
    and every _, other in @waypoints {
      other.position <= from.position or to.position <= other.position
    }
}

pub fn Ridge.stretches_in(self, span: Span) -> List<(Waypoint, Waypoint)> {
  claim every stretch in result {
    @is_stretch(stretch.0, stretch.1)
      and span.start <= stretch.0.position
      and stretch.1.position <= span.end
  }

  claim every _, from in @waypoints {
    every _, to in @waypoints {
      if @is_stretch(from, to) and span.start <= from.position and to.position <= span.end {
        result.has((from, to))
      }
    }
  }

  passed = @along(span)
  List.filled_by(max(passed.size - 1, 0), i => (passed[i], passed[i + 1]))
}

pub fn Ridge.trails_at(self, junction: WaypointId) -> List<TrailId> {
  @trails.filter((_, trail) => trail.junction == junction).keys()
}

pub fn Ridge.add_waypoint(edit self, waypoint: Waypoint) -> ignorable WaypointId {
  claim fails == any _, other in old @waypoints { other.position == waypoint.position }
  claim if fails { identical(self, old self) } else { @waypoints.get(result) == waypoint }
  claim every id, other in old @waypoints { @waypoints.get(id) == other }

  if @waypoints.any((_, other) => other.position == waypoint.position) {
    fail Refusal.position_taken
  }

  id = WaypointId(@next_id)
  @waypoints[id] = waypoint
  @next_id += 1
  id
}

// Whether a waypoint would still have the same others on each side of it, if it were at `position`.
pub spec fn Ridge.can_move(self, id: WaypointId, position: Position) -> Bool {
  @position_of(id) is some(was_at) and every other_id, other in @waypoints {
    other_id == id
      or other.position < min(was_at, position)
      or other.position > max(was_at, position)
  }
}

// Mends a waypoint's name, height or distance. The waypoints keep their order, since a new order
// would change which stretches past outings covered.
pub fn Ridge.correct_waypoint(edit self, id: WaypointId, corrected: Waypoint) {
  claim if fails { identical(self, old self) } else { @waypoints.get(id) == corrected }
  claim every a, first in old @waypoints {
    every b, second in old @waypoints {
      (first.position < second.position) == (@waypoints[a].position < @waypoints[b].position)
    }
  }

  was_at = @position_of(id) else fail Refusal.gone
  (low, high) = (min(was_at, corrected.position), max(was_at, corrected.position))
  if @waypoints.any((other_id, other) => other_id != id and low <= other.position <= high) {
    fail Refusal.passes_a_neighbor
  }

  @waypoints[id] = corrected
}

pub fn Ridge.remove_waypoint(edit self, id: WaypointId) {
  if @trails.any((_, trail) => trail.junction == id) { fail Refusal.has_trails }
  _ = @waypoints.swap_remove(id) else fail Refusal.gone
}

pub fn Ridge.add_trail(edit self, trail: Trail) -> ignorable TrailId {
  if not @waypoints.has(trail.junction) { fail Refusal.gone }
  id = TrailId(@next_id)
  @trails[id] = trail
  @next_id += 1
  id
}

pub fn Ridge.correct_trail(edit self, id: TrailId, corrected: Trail) {
  if not @trails.has(id) or not @waypoints.has(corrected.junction) { fail Refusal.gone }
  @trails[id] = corrected
}

pub fn Ridge.remove_trail(edit self, id: TrailId) {
  _ = @trails.swap_remove(id) else fail Refusal.gone
}
