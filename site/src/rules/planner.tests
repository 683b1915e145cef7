import ./book_helpers { km, today, walk }
import ./club_ids { ann, bo, gate, pine, rock, saddle, temple }
import ./ridge { Trail, Waypoint, WaypointId }
import ./small_club { club_with_gaps, small_club, stops }

fn outline(proposals: [Proposal]) -> List<(WaypointId, WaypointId, Int, Int)> {
  proposals.map(it => (it.trip.from, it.trip.to, it.gaps_closed, it.new_meters / 1000))
}

test "trips are ranked by gaps closed, then by new ridge, and each is given in its easier form" {
  expect outline(propose(club_with_gaps(), [ann, bo]))
    == [(pine, temple, 2, 6), (temple, saddle, 1, 11), (pine, gate, 1, 4), (pine, saddle, 1, 3)]
}

test "or by new ridge first" {
  expect outline(propose(club_with_gaps(), [ann, bo], aim: :most_new_ridge))
    == [(temple, saddle, 1, 11), (pine, temple, 2, 6), (pine, gate, 1, 4), (pine, saddle, 1, 3)]
}

test "a member counts right up to their limits, and not a meter past either" {
  // Saddle to Temple is 12 km with 700 m of climb, and the other way has 600 m.
  var book = club_with_gaps()
  for (longest_day, hardest_climb, is_offered) in [
    (12_000, 600, true), (11_999, 600, false), (12_000, 599, false),
  ] {
    book.correct_member(bo, Member { name: "Bo", longest_day, hardest_climb })
    proposal = propose(book, [ann, bo]).first_where(it => it.trip.route == km(12, 20))
      else panic("Ann needs it")
    expect proposal.gains.any(gain => gain.member == bo) == is_offered
    expect proposal.too_hard_for.has(bo) != is_offered
  }
}

test "splitting a gap with a waypoint doesn't make it two gaps" {
  var book = club_with_gaps()
  before = propose(book, [ann, bo])
  book.add_waypoint(Waypoint { name: "Spring", position: 5000, height: 1000 })
  expect propose(book, [ann, bo]) == before
}

test "nothing is proposed for nobody, or for a finisher" {
  var book = small_club()
  book.add_outing(walk(gate, temple, [ann]), today)
  expect propose(book, []) == [] and propose(book, [ann]) == []
}

test "a longer day that gives nobody anything more isn't proposed" {
  // Both are missing only Gate to Pine, and Gate to Saddle would be too much for Bo.
  var book = small_club()
  book.add_outing(walk(pine, temple, [ann, bo]), today)
  expect outline(propose(book, [ann, bo])) == [(pine, gate, 2, 8)]
}

test "a trip isn't left out for a better one that's too steep for one of its party" {
  // Temple to Saddle is as long as Rock to Saddle and covers more, but it has 600 m of climb.
  var book = small_club()
  book.add_trail(Trail { name: "Level track", junction: rock, length: 6000, climb: 0 })
  book.correct_member(bo, Member { ..book.members[bo], hardest_climb: 500 })
  proposals = outline(propose(book, [ann, bo]))
  expect proposals.has((temple, saddle, 0, 8)) and proposals.has((rock, saddle, 0, 6))
}

// The model knows the small club as plain numbers. Each trail has its waypoint's place in the
// list, its length and its climb.
const model_km = [0, 4, 7, 12, 15, 20]
const model_heights = [500, 900, 1400, 800, 1100, 600]
const model_trails = [(0, 0, 0), (1, 2, 300), (3, 3, 400), (5, 1, 100)]

type DayKm = Int where 5 <= it <= 22
type Hundreds = Int where 2 <= it <= 16
data ModelMember { has_walked: [Bool; 5], km: DayKm, climb: Hundreds }

fn model_gaps_closed(members: [ModelMember], up: (Int, Int, Int), down: (Int, Int, Int)) -> Int {
  (low, high) = (min(up.0, down.0), max(up.0, down.0))
  distance = up.1 + model_km[high] - model_km[low] + down.1
  var climb = up.2, closed = 0
  for i in low..high {
    rise = model_heights[i + 1] - model_heights[i]
    climb += max(0, if up.0 < down.0 { rise } else { -rise })
  }

  for member in members {
    if distance > member.km or climb > member.climb * 100 { continue }
    var gap_start = 0
    for i in 0..=5 {
      if i < 5 and not member.has_walked[i] { continue }
      if low <= gap_start < i <= high { closed += 1 }
      gap_start = i + 1
    }
  }

  closed
}

test "the first proposal closes as many gaps as the best of all the pairs of trails" (
  members: [ModelMember; 3],
) {
  var book = small_club(), ids = List<MemberId>()
  for number, model in members {
    id = book.add_member(Member {
      name: "{number}",
      longest_day: model.km * 1000,
      hardest_climb: model.climb * 100,
    })

    ids.push(id)
    for i in 0..5 {
      if model.has_walked[i] { book.add_outing(walk(stops[i], stops[i + 1], [id]), today) }
    }
  }

  best = model_trails
    .flat_map(up => model_trails.map(down => model_gaps_closed(members, up, down)))
    .max()
  expect (propose(book, ids).first()?.gaps_closed else 0) == best
}
