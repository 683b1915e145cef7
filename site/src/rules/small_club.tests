// A club that's small enough for tests to work its answers out by hand.
//
//   Waypoint   Gate  Pine  Summit  Saddle  Rock  Temple
//   km         0     4     7       12      15    20
//   height     500   900   1400    800     1100  600
//
// Side trails join at Gate (a road), Pine (2 km, 300 m), Saddle (3 km, 400 m) and Temple (1 km,
// 100 m). Ann manages 20 km and 1,500 m in a day, and Bo 12 km and 800 m.
import ./book { Book }
import ./book_helpers { today, walk }
import ./member { Member, MemberId }
import ./ridge { Trail, TrailId, Waypoint, WaypointId }

pub const gate = WaypointId(1)
pub const pine = WaypointId(2)
pub const summit = WaypointId(3)
pub const saddle = WaypointId(4)
pub const rock = WaypointId(5)
pub const temple = WaypointId(6)

pub const gate_road = TrailId(7)
pub const pine_path = TrailId(8)
pub const saddle_path = TrailId(9)
pub const temple_steps = TrailId(10)

pub const ann = MemberId(1)
pub const bo = MemberId(2)

pub fn small_club() -> Book {
  var book = Book("Small Club")
  for (name, km, height) in [
    ("Gate", 0, 500), ("Pine", 4, 900), ("Summit", 7, 1400),
    ("Saddle", 12, 800), ("Rock", 15, 1100), ("Temple", 20, 600),
  ] {
    book.add_waypoint(Waypoint { name, position: km * 1000, height })
  }

  book.add_trail(Trail { name: "Gate road", junction: gate, length: 0, climb: 0 })
  book.add_trail(Trail { name: "Pine path", junction: pine, length: 2000, climb: 300 })
  book.add_trail(Trail { name: "Saddle path", junction: saddle, length: 3000, climb: 400 })
  book.add_trail(Trail { name: "Temple steps", junction: temple, length: 1000, climb: 100 })

  book.add_member(Member { name: "Ann", longest_day: 20_000, hardest_climb: 1500 })
  book.add_member(Member { name: "Bo", longest_day: 12_000, hardest_climb: 800 })
  book
}

// Ann is missing km 4 to 7 and 12 to 15. Bo is missing 0 to 4 and 7 to 20.
pub fn club_with_gaps() -> Book {
  var book = small_club()
  for (from, to) in [(gate, pine), (summit, saddle), (rock, temple)] {
    book.add_outing(walk(from, to, [ann]), today)
  }

  book.add_outing(walk(pine, summit, [bo]), today)
  book
}
