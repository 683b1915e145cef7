import ./ridge { Trail, Waypoint }

const ann = MemberId(1)
const bo = MemberId(2)

// The waypoints 1 to 5 are at 1 to 5 km, and trail 6 joins at waypoint 2.
fn five_waypoints() -> Ridge {
  var ridge = Ridge()
  for km in 1..=5 {
    ridge.add_waypoint(Waypoint { name: "{km}", position: km * 1000, height: 0 })
  }

  ridge.add_trail(Trail { name: "Valley", junction: WaypointId(2), length: 3000, climb: 500 })
  ridge
}

fn anns_outing(from: Int, to: Int, joined_at: Int? = none, left_at: Int? = none) -> Outing {
  attendance = Attendance {
    joined_at: joined_at.map(id => WaypointId(id)),
    left_at: left_at.map(id => WaypointId(id)),
  }

  Outing {
    date: time.Date { year: 2026, month: 5, day: 2 },
    from: WaypointId(from),
    to: WaypointId(to),
    party: Map.of_pairs([(ann, attendance)]),
  }
}

test "someone who joins late or goes down early gets just their part, in either direction" {
  ridge = five_waypoints()
  expect anns_outing(1, 5).credit(ann, ridge) == Span { start: 1000, end: 5000 }
  expect anns_outing(1, 5, joined_at: 2).credit(ann, ridge) == Span { start: 2000, end: 5000 }
  expect anns_outing(5, 1, joined_at: 2).credit(ann, ridge) == Span { start: 1000, end: 2000 }
  expect anns_outing(5, 1, left_at: 3).credit(ann, ridge) == Span { start: 3000, end: 5000 }
  expect anns_outing(1, 5).credit(bo, ridge) is none
}

test "an outing that couldn't have happened has a problem" {
  ridge = five_waypoints()
  expect anns_outing(4, 2, joined_at: 4, left_at: 3).problem(ridge) is none
  expect anns_outing(2, 9).problem(ridge) == :gone
  expect anns_outing(2, 2).problem(ridge) == :goes_nowhere
  expect Outing { ..anns_outing(2, 4), party: Map() }.problem(ridge) == :nobody_came
  expect Outing { ..anns_outing(2, 4), way_up: TrailId(6) }.problem(ridge) is none
  expect Outing { ..anns_outing(2, 4), way_down: TrailId(6) }.problem(ridge) == :wrong_trail
  for (joined_at, left_at) in [(1, 3), (3, 5), (3, 3), (4, 3)] {
    expect anns_outing(2, 4, joined_at, left_at).problem(ridge) == :off_the_route
  }
}
