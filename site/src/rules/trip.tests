import ./club_ids { gate, pine, pine_path, saddle, saddle_path, temple }
import ./small_club { small_club }

test "a day's effort has both side trails' lengths, and the climb in the direction walked" {
  ridge = small_club().ridge
  expect effort_of(ridge, pine_path, pine, saddle, saddle_path)
    == Effort { distance: 13_000, climb: 800 }
  expect effort_of(ridge, saddle_path, saddle, pine, pine_path)
    == Effort { distance: 13_000, climb: 1000 }
  expect effort_of(ridge, none, gate, temple, none) == Effort { distance: 20_000, climb: 1200 }
  expect effort_of(ridge, none, gate, gate, none) is none
}

test "trips join each two open trails that are within a day of each other" {
  var ridge = copy small_club().ridge
  expect trips_on(ridge, 21_000).size == 12
  expect trips_on(ridge, 12_000).map(trip => (trip.from, trip.to))
    == [(gate, pine), (pine, gate), (saddle, temple), (temple, saddle)]

  ridge.correct_trail(pine_path, Trail { ..ridge.trails[pine_path], is_closed: true })
  expect trips_on(ridge, 12_000).map(trip => (trip.from, trip.to))
    == [(saddle, temple), (temple, saddle)]
}
