import ./book_helpers { today, walk }
import ./club_ids {
  ann, bo, gate, gate_road, pine, pine_path, rock, saddle, saddle_path, summit, temple,
  temple_steps,
}
import ./hill_club { club_with_steps }
import ./ridge { Trail }
import ./small_club { small_club }

test "the ids that tests use mean the same in both clubs" {
  book = each(small_club(), club_with_steps())
  expect [gate, pine, summit, saddle, temple].map(id => book.ridge.waypoints[id].name).join(", ")
    == "Gate, Pine, Summit, Saddle, Temple"
  trails = [gate_road, pine_path, saddle_path, temple_steps]
  expect trails.map(id => book.ridge.trails[id].name).join(", ")
    == "Gate road, Pine path, Saddle path, Temple steps"
  expect book.members[ann].name == "Ann" and book.members[bo].name == "Bo"
}

test "an outing can be recorded on its day, and no sooner" {
  var book = small_club()
  outing = Outing { ..walk(gate, pine, [ann]), date: today }
  tomorrows = Outing { ..outing, date: time.Date { ..today, day: 2 } }
  expect book.add_outing(tomorrows, today) fails :not_yet_walked
  id = book.add_outing(outing, today)
  expect book.correct_outing(id, tomorrows, today) fails :not_yet_walked
  book.remove_outing(id)
  expect book.correct_outing(id, outing, today) fails :gone
}

test "what an outing names can't be taken from under it" {
  var book = small_club()
  book.add_outing(Outing { ..walk(pine, summit, [ann]), way_up: pine_path }, today)
  moved = Trail { ..book.ridge.trails[pine_path], junction: saddle }
  expect book.remove_waypoint(summit) fails :named_by_outing
  expect book.remove_trail(pine_path) fails :named_by_outing
  expect book.correct_trail(pine_path, moved) fails :named_by_outing
  expect book.remove_member(ann) fails :has_outings

  book.remove_waypoint(rock)
  book.remove_member(bo)
  expect book.add_outing(walk(gate, pine, [bo]), today) fails :gone
}

test "two members can't share a name" {
  var book = small_club()
  namesake = Member { ..book.members[bo], name: "ANN" }
  expect book.add_member(namesake) fails :name_taken
  expect book.correct_member(bo, namesake) fails :name_taken
  book.correct_member(ann, namesake)
}

test "a saved book reads back, unless it has been edited to break a rule" {
  var book = small_club()
  book.add_outing(walk(gate, pine, [ann]), today)
  saved = json.encode(book)
  expect json.try_decode<Book>(saved) == book
  expect json.try_decode<Book>(saved.replace(`"to":2`, `"to":99`)) is none
  expect json.try_decode<Book>(saved.replace(`"position":4000`, `"position":7000`)) is none
}

test "a saved book in which two members share a name doesn't read back" {
  saved = json.encode(small_club())
  expect json.try_decode<Book>(saved.replace(`"Bo"`, `"Anne"`)) is not none
  for (first, second) in [("Ann", "Ann"), ("Ann", " aNN "), ("김", "\u{1100}\u{1175}\u{11b7}")] {
    edited = saved.replace(`"Ann"`, "\"{first}\"").replace(`"Bo"`, "\"{second}\"")
    expect json.try_decode<Book>(edited) is none
  }
}

test "a name that's typed with a second space is still the same name" {
  var book = small_club()
  book.correct_member(ann, Member { ..book.members[ann], name: "Ann Lee" })
  for name in ["Ann  Lee", "Ann\u{3000}Lee", "ann\u{a0}lee"] {
    namesake = Member { ..book.members[bo], name }
    expect book.add_member(namesake) fails :name_taken
    expect book.correct_member(bo, namesake) fails :name_taken
  }

  book.add_member(Member { ..book.members[bo], name: "Annlee" })
}
