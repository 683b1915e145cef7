// The day trips that the side trails make possible, and how hard each one is.
import ./coverage { shared_meters }
import ./ridge { Ridge, Trail, TrailId, Waypoint, WaypointId }
import ./span { Position, Span }

part proofs/trip

// A whole day from road to road, in meters.
pub data Effort { distance: Int, climb: Int }

// Up one side trail, along the ridge, and down another.
pub data Trip {
  way_up: TrailId,
  from: WaypointId,
  to: WaypointId,
  way_down: TrailId,
  route: Span,
  effort: Effort,
}

// The waypoints from one place to another, in the order that a walker reaches them.
pub spec fn passed_between(ridge: Ridge, start: Position, finish: Position) -> [Waypoint] {
  ridge.waypoints.values()
    .filter(it => min(start, finish) <= it.position <= max(start, finish))
    .sorted_by(it => (it.position - start).abs())
}

pub spec fn total_rise(passed: [Waypoint]) -> Int {
  range_list(1, passed.size).sum(i => max(0, passed[i].height - passed[i - 1].height))
}

// Up one open trail, along some of the ridge and down another, with the figures for that day.
pub spec fn is_day_trip(trip: Trip, ridge: Ridge) -> Bool {
  ridge.trails.get(trip.way_up) is some(up)
    and ridge.trails.get(trip.way_down) is some(down)
    and not up.is_closed
    and not down.is_closed
    and trip.from == up.junction
    and trip.to == down.junction
    and ridge.position_of(trip.from) is some(start)
    and ridge.position_of(trip.to) is some(finish)
    and trip.route.start == min(start, finish)
    and trip.route.end == max(start, finish)
    and trip.effort.distance == up.length + (finish - start).abs() + down.length
    and trip.effort.climb == up.climb + total_rise(passed_between(ridge, start, finish))
}

spec fn trail_taken(id: TrailId?, ridge: Ridge) -> Trail? { ridge.trails.get(try id) }

// Side trails earn no credit, but they still have to be walked, so they're part of the effort.
// Returns none unless `from` and `to` are two waypoints of the ridge.
pub fn effort_of(
  ridge: Ridge,
  way_up: TrailId?,
  from: WaypointId,
  to: WaypointId,
  way_down: TrailId?,
) -> Effort? {
  claim (result is not none)
    == (ridge.waypoints.has(from) and ridge.waypoints.has(to) and from != to)
  claim if result is some(effort) {
    (start, finish) = (ridge.waypoints[from].position, ridge.waypoints[to].position)
    (up, down) = (trail_taken(way_up, ridge), trail_taken(way_down, ridge))
    effort.distance == (up?.length else 0) + (finish - start).abs() + (down?.length else 0)
      and effort.climb == (up?.climb else 0) + total_rise(passed_between(ridge, start, finish))
  }

  (start, finish) = (try ridge.position_of(from), try ridge.position_of(to))
  route = try Span.between(start, finish)
  var passed = ridge.along(route)
  if finish < start { passed.reverse() }
  proof passed_in_one_order(ridge, start, finish, route, passed)

  var effort = Effort { distance: route.length(), climb: climb_over(passed) }
  if way_up is some(id) and ridge.trails.get(id) is some(trail) {
    effort.distance += trail.length
    effort.climb += trail.climb
  }

  if way_down is some(id) and ridge.trails.get(id) is some(trail) {
    effort.distance += trail.length
  }

  effort
}

// Adds up each rise from one waypoint to the next. Any bumps between them are unknown.
pub fn climb_over(waypoints: [Waypoint]) -> Int {
  claim result == total_rise(waypoints)

  // Nobody is told of less climb than it takes to get from one of them up to a later one.
  claim every later, high in waypoints {
    every earlier in 0..=later { result >= high.height - waypoints[earlier].height }
  }

  var climb = 0
  for i in 1..waypoints.size {
    climb += max(0, waypoints[i].height - waypoints[i - 1].height)
  }

  climb
}

// The day up one trail and down another, open or not. It's none unless there's ridge between them.
pub fn trip_between(ridge: Ridge, way_up: TrailId, way_down: TrailId) -> Trip? {
  claim (result is not none)
    == (ridge.trails.get(way_up) is some(a)
      and ridge.trails.get(way_down) is some(b)
      and a.junction != b.junction)
  claim if result is some(trip) {
    trip.way_up == way_up
      and trip.way_down == way_down
      and (ridge.trails[way_up].is_closed
        or ridge.trails[way_down].is_closed
        or is_day_trip(trip, ridge))
  }

  (up, down) = (try ridge.trails.get(way_up), try ridge.trails.get(way_down))
  (from, to) = (up.junction, down.junction)
  route = try route_between(ridge, up, down)
  Trip {
    way_up,
    from,
    to,
    way_down,
    route,
    effort: try effort_of(ridge, way_up, from, to, way_down),
  }
}

// Every trip between two open trails that's no longer than `longest`, in both directions.
pub fn trips_on(ridge: Ridge, longest: Int) -> List<Trip> {
  claim every trip in result { is_day_trip(trip, ridge) and trip.effort.distance <= longest }
  claim every trip: Trip {
    if is_day_trip(trip, ridge) and trip.effort.distance <= longest { result.has(trip) }
  }

  open_trails = ridge.trails.filter((_, trail) => not trail.is_closed)
  var trips = List<Trip>()
  for way_up, up in open_trails {
    invariant every trip: Trip {
      if is_day_trip(trip, ridge)
          and trip.effort.distance <= longest
          and not _rest.has(trip.way_up) {
        trips.has(trip)
      }
    }

    spec before = trips
    for way_down, down in open_trails {
      invariant every trip in before { trips.has(trip) }
      invariant every trip: Trip {
        if is_day_trip(trip, ridge)
            and trip.effort.distance <= longest
            and trip.way_up == way_up
            and not _rest.has(trip.way_down) {
          trips.has(trip)
        }
      }

      route = route_between(ridge, up, down) else continue

      // Most pairs are days apart, so they're dropped before their climb is added up.
      if up.length + route.length() + down.length > longest { continue }
      (from, to) = (up.junction, down.junction)
      effort = effort_of(ridge, way_up, from, to, way_down) else continue
      trips.push(Trip { way_up, from, to, way_down, route, effort })
    }
  }

  trips
}

// Whether any trip would cover some of a gap, however long or steep its day.
pub fn has_trip_over(ridge: Ridge, gap: Span) -> Bool {
  claim every trip: Trip {
    if is_day_trip(trip, ridge) and shared_meters(trip.route, gap) > 0 { result }
  }

  claim if result {
    any _, up in ridge.trails {
      any _, down in ridge.trails {
        not up.is_closed
          and not down.is_closed
          and route_between(ridge, up, down) is some(route)
          and shared_meters(route, gap) > 0
      }
    }
  }

  // The longest trip runs from the first open trail to the last.
  junctions = ridge.trails.filter_map((_, trail) => {
    if trail.is_closed { none } else { ridge.position_of(trail.junction) }
  })

  (some(first), some(last)) = (junctions.min(), junctions.max()) else return false
  max(first, gap.start) < min(last, gap.end)
}

fn route_between(ridge: Ridge, up: Trail, down: Trail) -> Span? {
  Span.between(try ridge.position_of(up.junction), try ridge.position_of(down.junction))
}
