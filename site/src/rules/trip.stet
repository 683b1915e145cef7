// The day trips that the side trails make possible, and how hard each one is.
import ./ridge { Ridge, Trail, TrailId, Waypoint, WaypointId }
import ./span { Span }

// A whole day from road to road, in meters.
pub data Effort { distance: Int, climb: Int }

// Up one side trail, along the ridge, and down another.
pub data Trip {
  way_up: TrailId,
  from: WaypointId,
  to: WaypointId,
  way_down: TrailId,
  route: Span,
  effort: Effort,
}

// Side trails earn no credit, but they still have to be walked, so they're part of the effort.
// Returns none unless `from` and `to` are two waypoints of the ridge.
pub fn effort_of(
  ridge: Ridge,
  way_up: TrailId?,
  from: WaypointId,
  to: WaypointId,
  way_down: TrailId?,
) -> Effort? {
  (start, finish) = (try ridge.position_of(from), try ridge.position_of(to))
  route = try Span.between(start, finish)
  var passed = ridge.along(route)
  if finish < start { passed.reverse() }

  var effort = Effort { distance: route.length(), climb: climb_over(passed) }
  if way_up is some(id) and ridge.trails.get(id) is some(trail) {
    effort.distance += trail.length
    effort.climb += trail.climb
  }

  if way_down is some(id) and ridge.trails.get(id) is some(trail) {
    effort.distance += trail.length
  }

  effort
}

// Adds up each rise from one waypoint to the next. Any bumps between them are unknown.
pub fn climb_over(waypoints: [Waypoint]) -> Int {
  var climb = 0
  for i in 1..waypoints.size {
    climb += max(0, waypoints[i].height - waypoints[i - 1].height)
  }

  climb
}

// Every trip between two open trails that's no longer than `longest`, in both directions.
pub fn trips_on(ridge: Ridge, longest: Int) -> List<Trip> {
  open_trails = ridge.trails.filter((_, trail) => not trail.is_closed)
  var trips = List<Trip>()
  for way_up, up in open_trails {
    for way_down, down in open_trails {
      route = route_between(ridge, up, down) else continue

      // Most pairs are days apart, so they're dropped before their climb is added up.
      if up.length + route.length() + down.length > longest { continue }
      (from, to) = (up.junction, down.junction)
      effort = effort_of(ridge, way_up, from, to, way_down) else continue
      trips.push(Trip { way_up, from, to, way_down, route, effort })
    }
  }

  trips
}

fn route_between(ridge: Ridge, up: Trail, down: Trail) -> Span? {
  Span.between(try ridge.position_of(up.junction), try ridge.position_of(down.junction))
}
