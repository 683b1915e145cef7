// A club whose ridge runs on past its last side trail.
//
//   Waypoint   Gate  Pine  Summit  Saddle  Temple
//   km         0     4     7       12      15
//   height     500   900   1400    800     400
//
// Side trails of 1 km and 100 m join at Gate, Pine and Saddle. Everyone manages 12 km and 1,000 m
// in a day. On May 2, 2026, Ann walked from Gate to Saddle, and Bo as far as Pine. Cy stayed home.
import ./book { Book }
import ./book_helpers { in_2027, plan, season, set_seasons, today, walk }
import ./club_ids {
  ann, bo, gate, gate_road, pine, pine_path, saddle, saddle_path, temple, temple_steps,
}
import ./member { Member }
import ./outing { Attendance }
import ./ridge { Trail, Waypoint }

pub fn hill_club() -> Book {
  var book = Book("Hill Club")
  for (name, km, height) in [
    ("Gate", 0, 500), ("Pine", 4, 900), ("Summit", 7, 1400), ("Saddle", 12, 800),
    ("Temple", 15, 400),
  ] {
    book.add_waypoint(Waypoint { name, position: km * 1000, height })
  }

  for (name, junction) in [("Gate road", gate), ("Pine path", pine), ("Saddle path", saddle)] {
    book.add_trail(Trail { name, junction, length: 1000, climb: 100 })
  }

  for name in ["Ann", "Bo", "Cy"] {
    book.add_member(Member { name, longest_day: 12_000, hardest_climb: 1000 })
  }

  var outing = walk(gate, saddle, [ann], day: 2)
  outing.party[bo] = Attendance { left_at: pine }
  book.add_outing(outing, today)
  book
}

// With one more trail, day trips reach all of the ridge.
pub fn club_with_steps() -> Book {
  var book = hill_club()
  book.add_trail(Trail { name: "Temple steps", junction: temple, length: 1000, climb: 100 })
  book
}

pub fn club_with_fire_season() -> Book {
  var book = club_with_steps()
  set_seasons(edit book, saddle_path, [season((2, 15), (4, 30))])
  book
}

// Ann would finish on the first of its days, Bo on the second and Cy on the third.
pub fn club_with_programme() -> Book {
  var book = club_with_steps()
  book.add_day(plan(in_2027(3, 13), saddle_path, temple_steps), today)
  book.add_day(plan(in_2027(4, 10), pine_path, saddle_path), today)
  book.add_day(plan(in_2027(5, 8), pine_path, gate_road), today)
  book
}

// Both trails of its first day are shut a week later.
pub fn club_with_march_seasons() -> Book {
  var book = club_with_programme()
  for trail in [saddle_path, temple_steps] {
    set_seasons(edit book, trail, [season((3, 20), (3, 26))])
  }

  book
}
