fn at(position: Position) -> Waypoint { Waypoint { name: "At {position}", position, height: 0 } }

test "the ridge runs from its first waypoint to its last, whichever was added first" {
  var ridge = Ridge()
  ridge.add_waypoint(at(500))
  expect ridge.extent() is none
  for position in [900, -100, 700] { ridge.add_waypoint(at(position)) }
  expect ridge.extent() == Span { start: -100, end: 900 }
  expect ridge.in_order().map(((_, waypoint)) => waypoint.position) == [-100, 500, 700, 900]
  expect ridge.along(Span { start: 500, end: 800 }) == [at(500), at(700)]
  expect ridge.add_waypoint(at(700)) fails :position_taken
}

test "a waypoint can be moved, but not onto or past a neighbor" {
  var ridge = Ridge()
  ridge.add_waypoint(at(0))
  middle = ridge.add_waypoint(at(500))
  ridge.add_waypoint(at(900))
  ridge.correct_waypoint(middle, at(899))
  expect ridge.correct_waypoint(middle, at(900)) fails :passes_a_neighbor
  expect ridge.correct_waypoint(middle, at(-1)) fails :passes_a_neighbor
  expect ridge.position_of(middle) == 899
}

test "a junction stays for as long as its trail does" {
  var ridge = Ridge()
  junction = ridge.add_waypoint(at(0))
  trail = Trail { name: "Temple path", junction, length: 2000, climb: 400 }
  id = ridge.add_trail(trail)
  expect ridge.remove_waypoint(junction) fails :has_trails
  ridge.remove_trail(id)
  ridge.remove_waypoint(junction)
  expect ridge.add_trail(trail) fails :gone
  expect ridge.correct_trail(id, trail) fails :gone
}
