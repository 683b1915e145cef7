// Checks the whole list of proposals against a plain model, on generated ridges. The model ticks
// off stretches by number, and uses none of the program's arithmetic.
import ./book { Book }
import ./book_helpers { today, walk }
import ./member { Member, MemberId }
import ./planner { Aim, Proposal, propose }
import ./ridge { Trail, TrailId, Waypoint, WaypointId }

// Stretch 0 runs from stop 0 to stop 1. The ranges are small, so that trips often tie and members
// are often right at their limits.
pub const stretches = 6

type Stop = Int where 0 <= it <= stretches
type StretchKm = Int where 1 <= it <= 3
type TrailKm = Int where 0 <= it <= 2
type Hundreds = Int where 0 <= it <= 3
type DayKm = Int where 3 <= it <= 16
type DayHundreds = Int where 1 <= it <= 8

pub data ModelTrail { stop: Stop, km: TrailKm, climb: Hundreds, is_closed: Bool }
pub data ModelMember { has_walked: [Bool; stretches], km: DayKm, climb: DayHundreds }

pub data Club {
  lengths: [StretchKm; stretches],
  heights: [Hundreds; stretches + 1],
  first_written: Stop,
  trails: [ModelTrail; 6],
  members: [ModelMember; 3],
}

// Trails and members go by their places in the club's lists.
pub data Share {
  member: Int,
  gaps_closed: Int,
  gaps_split: Int,
  new_stretches: List<Int>,
  is_finishing: Bool,
}

pub data Day {
  up: Int,
  down: Int,
  distance: Int,
  climb: Int,
  gaps_closed: Int = 0,
  new_meters: Int = 0,
  shares: List<Share> = [],
  too_hard_for: List<Int> = [],
}

fn share_of(member: Int, has_walked: [Bool], low: Int, high: Int) -> Share {
  var share = Share { member, gaps_closed: 0, gaps_split: 0, new_stretches: [], is_finishing: true }
  var gap_start = 0
  for i in 0..=stretches {
    if i == stretches or has_walked[i] {
      if low <= gap_start < i <= high { share.gaps_closed += 1 }
      if gap_start < low and high < i { share.gaps_split += 1 }
      gap_start = i + 1
    } else if low <= i < high {
      share.new_stretches.push(i)
    } else {
      share.is_finishing = false
    }
  }

  share
}

pub fn Club.day(self, up: Int, down: Int) -> Day {
  (start, finish) = (@trails[up], @trails[down])
  var km = start.km + finish.km, climb: Int = start.climb, at: Int = start.stop
  while at != finish.stop {
    next = if at < finish.stop { at + 1 } else { at - 1 }
    km += @lengths[min(at, next)]
    if @heights[next] > @heights[at] { climb += @heights[next] - @heights[at] }
    at = next
  }

  var day = Day { up, down, distance: km * 1000, climb: climb * 100 }
  for i, member in @members {
    share =
      share_of(i, member.has_walked, min(start.stop, finish.stop), max(start.stop, finish.stop))
    if share.new_stretches.is_empty() { continue }
    if km > member.km or climb > member.climb {
      day.too_hard_for.push(i)
    } else {
      day.gaps_closed += share.gaps_closed
      day.new_meters += share.new_stretches.sum(stretch => @lengths[stretch] * 1000)
      day.shares.push(share)
    }
  }

  day
}

pub fn Club.ranked_days(self, aim: Aim) -> List<Day> {
  var days = List<Day>()
  for up, start in @trails {
    for down, finish in @trails {
      if not start.is_closed and not finish.is_closed { days.push(@day(up, down)) }
    }
  }

  // Sorts are stable, so the last one counts most.
  days.sort_by(day => day.climb)
  days.sort_by(day => day.distance)
  days.sort_by(day => -day.new_meters)
  days.sort_by(day => -day.gaps_closed)
  if aim == :most_new_ridge { days.sort_by(day => -day.new_meters) }

  var kept = List<Day>()
  for at, day in days {
    is_outdone =
      days[..at].any(better => better.distance <= day.distance and adds_nothing(day, better))
    if not day.shares.is_empty() and not is_outdone { kept.push(day) }
  }

  kept
}

fn adds_nothing(day: Day, better: Day) -> Bool {
  day.shares.all(share => better.shares.any(other => {
    other.member == share.member and share.new_stretches.all(it => other.new_stretches.has(it))
  }))
}

// The ridge starts before km 0.
pub fn Club.position(self, stop: Int) -> Int { (@lengths[..stop].sum(km => km) - 2) * 1000 }

// The waypoints aren't written down in the ridge's order, and every other outing goes backward.
pub fn Club.book(self) -> Book {
  var book = Book("Generated"), ids = [WaypointId(0); stretches + 1]
  for i in 0..=stretches {
    stop = (@first_written + i * 3) % (stretches + 1)
    waypoint = Waypoint { name: "", position: @position(stop), height: @heights[stop] * 100 }
    book.add_waypoint(waypoint)
    ids[stop] = WaypointId(i + 1)
  }

  for trail in @trails {
    ModelTrail { stop, km, climb, is_closed } = trail
    book.add_trail(Trail {
      name: "",
      junction: ids[stop],
      length: km * 1000,
      climb: climb * 100,
      is_closed,
    })
  }

  for number, member in @members {
    id = book.add_member(Member {
      name: "{number}",
      longest_day: member.km * 1000,
      hardest_climb: member.climb * 100,
    })

    for i in 0..stretches {
      if member.has_walked[i] {
        book.add_outing(walk(ids[i + i % 2], ids[i + 1 - i % 2], [id]), today)
      }
    }
  }

  book
}

pub fn Club.read(self, proposal: Proposal, trails: [TrailId], members: [MemberId]) -> Day {
  Day {
    up: trails.find(proposal.trip.way_up) else -1,
    down: trails.find(proposal.trip.way_down) else -1,
    distance: proposal.trip.effort.distance,
    climb: proposal.trip.effort.climb,
    gaps_closed: proposal.gaps_closed,
    new_meters: proposal.new_meters,
    shares: proposal.gains.map(gain => Share {
      member: members.find(gain.member) else -1,
      gaps_closed: gain.gaps_closed,
      gaps_split: gain.gaps_split,
      new_stretches: List
        .filled_by(stretches, i => i)
        .filter(i => gain.new_ridge.any(span => span.covers(@position(i)))),
      is_finishing: gain.is_finishing,
    }),
    too_hard_for: proposal.too_hard_for.map(id => members.find(id) else -1),
  }
}

test "every proposal, and their order, agree with a plain model" (club: Club, aim: Aim) {
  book = club.book()
  (trails, members) = (book.ridge.trails.keys(), book.members.keys())
  expect propose(book, members, aim).map(it => club.read(it, trails, members))
    == club.ranked_days(aim)
}
