import ./ridge { Waypoint, WaypointId }
import ./small_club {
  ann, bo, club_with_gaps, gate, km, pine, saddle, small_club, temple, today, walk,
}

fn outline(proposals: [Proposal]) -> List<(WaypointId, WaypointId, Int, Int)> {
  proposals.map(it => (it.trip.from, it.trip.to, it.gaps_closed, it.new_meters / 1000))
}

test "trips are ranked by gaps closed, then by new ridge, and each is given in its easier form" {
  expect outline(propose(club_with_gaps(), [ann, bo]))
    == [(pine, temple, 2, 6), (temple, saddle, 1, 11), (pine, gate, 1, 4), (pine, saddle, 1, 3)]
}

test "or by new ridge first" {
  expect outline(propose(club_with_gaps(), [ann, bo], aim: :most_new_ridge))
    == [(temple, saddle, 1, 11), (pine, temple, 2, 6), (pine, gate, 1, 4), (pine, saddle, 1, 3)]
}

test "a member counts right up to their limits, and not a meter past either" {
  // Saddle to Temple is 12 km with 700 m of climb, and the other way has 600 m.
  var book = club_with_gaps()
  for (longest_day, hardest_climb, is_offered) in [
    (12_000, 600, true), (11_999, 600, false), (12_000, 599, false),
  ] {
    book.correct_member(bo, Member { name: "Bo", longest_day, hardest_climb })
    proposal = propose(book, [ann, bo]).first_where(it => it.trip.route == km(12, 20))
      else panic("Ann needs it")
    expect proposal.gains.any(gain => gain.member == bo) == is_offered
    expect proposal.too_hard_for.has(bo) != is_offered
  }
}

test "splitting a gap with a waypoint doesn't make it two gaps" {
  var book = club_with_gaps()
  before = propose(book, [ann, bo])
  book.add_waypoint(Waypoint { name: "Spring", position: 5000, height: 1000 })
  expect propose(book, [ann, bo]) == before
}

test "nothing is proposed for nobody, or for a finisher" {
  var book = small_club()
  book.add_outing(walk(gate, temple, [ann]), today)
  expect propose(book, []) == [] and propose(book, [ann]) == []
}

test "a longer day that gives nobody anything more isn't proposed" {
  // Both are missing only Gate to Pine, and Gate to Saddle would be too much for Bo.
  var book = small_club()
  book.add_outing(walk(pine, temple, [ann, bo]), today)
  expect outline(propose(book, [ann, bo])) == [(pine, gate, 2, 8)]
}
