// A club that's small enough for tests to work its answers out by hand.
//
//   Waypoint   Gate  Pine  Summit  Saddle  Rock  Temple
//   km         0     4     7       12      15    20
//   height     500   900   1400    800     1100  600
//
// Side trails join at Gate (a road), Pine (2 km, 300 m), Saddle (3 km, 400 m) and Temple (1 km,
// 100 m). Ann manages 20 km and 1,500 m in a day, and Bo 12 km and 800 m.
import ./book { Book }
import ./book_helpers { today, walk }
import ./club_ids { ann, bo, gate, pine, rock, saddle, summit, temple }
import ./member { Member }
import ./ridge { Trail, Waypoint }

// Its waypoints, in the ridge's order.
pub const stops = [gate, pine, summit, saddle, rock, temple]

pub fn small_club() -> Book {
  var book = Book("Small Club")
  for (name, km, height) in [
    ("Gate", 0, 500), ("Pine", 4, 900), ("Summit", 7, 1400), ("Saddle", 12, 800),
    ("Temple", 20, 600),
  ] {
    book.add_waypoint(Waypoint { name, position: km * 1000, height })
  }

  book.add_trail(Trail { name: "Gate road", junction: gate, length: 0, climb: 0 })
  book.add_trail(Trail { name: "Pine path", junction: pine, length: 2000, climb: 300 })
  book.add_trail(Trail { name: "Saddle path", junction: saddle, length: 3000, climb: 400 })
  book.add_trail(Trail { name: "Temple steps", junction: temple, length: 1000, climb: 100 })

  // It goes in last, so that the others have the ids that they have in the hill club.
  book.add_waypoint(Waypoint { name: "Rock", position: 15_000, height: 1100 })

  book.add_member(Member { name: "Ann", longest_day: 20_000, hardest_climb: 1500 })
  book.add_member(Member { name: "Bo", longest_day: 12_000, hardest_climb: 800 })
  book
}

// Ann is missing km 4 to 7 and 12 to 15. Bo is missing 0 to 4 and 7 to 20.
pub fn club_with_gaps() -> Book {
  var book = small_club()
  for (from, to) in [(gate, pine), (summit, saddle), (rock, temple)] {
    book.add_outing(walk(from, to, [ann]), today)
  }

  book.add_outing(walk(pine, summit, [bo]), today)
  book
}
