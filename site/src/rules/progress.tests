import json
import ./book_helpers { km, today, walk }
import ./club_ids { ann, bo, gate, pine, pine_path, rock, saddle, saddle_path, summit, temple }
import ./outing { Attendance, Outing }
import ./ridge { Waypoint }
import ./small_club { small_club, stops }

test "a stretch walked twice counts once, in either direction, and side trails never count" {
  var book = small_club()
  by_trails = Outing { ..walk(pine, saddle, [ann]), way_up: pine_path, way_down: saddle_path }
  book.add_outing(by_trails, today)
  book.add_outing(walk(rock, summit, [ann], day: 2), today)
  expect progress_of(book, ann)
    == Progress { gaps: [km(0, 4), km(15, 20)], walked: 11_000, missing: 9000 }
  expect history_of(book, ann).map(line => line.new_meters) == [8000, 3000]
  expect progress_of(book, bo) == Progress { gaps: [km(0, 20)], walked: 0, missing: 20_000 }
}

test "a finish is dated by the last gap, whatever order the outings were written down in" {
  var book = small_club()
  book.add_outing(walk(gate, pine, [ann], day: 30), today)
  book.add_outing(walk(temple, summit, [ann], day: 20), today)
  expect finished_on(book, ann) is none
  book.add_outing(walk(gate, summit, [ann], day: 10), today)
  expect finished_on(book, ann) == time.Date { year: 2026, month: 5, day: 20 }
}

test "a meter short is 99%, and isn't a finish" {
  var book = small_club()
  book.add_outing(walk(gate, temple, [ann]), today)
  expect progress_of(book, ann).percent() == 100
  book.add_waypoint(Waypoint { name: "One more step", position: 20_001, height: 600 })
  expect progress_of(book, ann).percent() == 99 and finished_on(book, ann) is none
}

test "nobody has finished a ridge that hasn't been written down" {
  progress = progress_of(Book("Empty"), ann)
  expect not progress.is_finished() and progress.percent() == 0
}

type Stop = Int where 0 <= it <= 5
type Inside = Int where 0 < it < 20_000

const stop_km = [0, 4, 7, 12, 15, 20]

test "progress agrees with ticking off stretches, and a new waypoint leaves it alone" (
  outings: List<(Stop, Stop)>,
  new_position: Inside,
) {
  var book = small_club(), is_ticked = [false; 5]
  for (joined, left) in outings {
    if joined == left { continue }
    attendance = Attendance { joined_at: stops[joined], left_at: stops[left] }
    whole_way = if joined < left { walk(gate, temple, []) } else { walk(temple, gate, []) }
    book.add_outing(Outing { ..whole_way, party: Map.of_pairs([(ann, attendance)]) }, today)
    for stretch in min(joined, left)..max(joined, left) { is_ticked[stretch] = true }
  }

  var ticked_km = 0
  for stretch in 0..5 {
    if is_ticked[stretch] { ticked_km += stop_km[stretch + 1] - stop_km[stretch] }
  }

  before = progress_of(book, ann)
  expect before.walked == ticked_km * 1000
  expect history_of(book, ann).sum(line => line.new_meters) == ticked_km * 1000
  expect (finished_on(book, ann) is not none) == is_ticked.all(it => it)

  if stop_km.any(stop => stop * 1000 == new_position) { return }
  book.add_waypoint(Waypoint { name: "New", position: new_position, height: 0 })
  expect progress_of(book, ann) == before
}

const first_backup: Str = embed "first_backup.json"

// saved/ notices a change to the layout, but not to a field's unit or meaning.
test "a backup from the first release still gives everyone the same progress" {
  book = json.try_decode<Book>(first_backup) else panic("it can't be read")
  expect progress_of(book, ann) == Progress { gaps: [], walked: 12_000, missing: 0 }
  expect finished_on(book, ann) == time.Date { year: 2026, month: 5, day: 2 }
  expect progress_of(book, bo)
    == Progress { gaps: [km(0, 4), km(7, 12)], walked: 3000, missing: 9000 }
}
