import test_tabs { css, in_row, role }
import ../page_helpers { open_with }
import ../rules/book { Book }
import ../rules/book_helpers { today, walk }
import ../rules/club_ids { bo, gate, pine }
import ../rules/hill_club { hill_club }
import ../rules/member { Member }
import ../rules/planner { propose }
import ../rules/progress { progress_of }
import ../rules/ridge { Waypoint }
import ../rules/small_club { club_with_gaps, small_club, stops }

with test_tabs

test "each trip says what it closes, for whom, and who it's too hard for" {
  tab = open_with(club_with_gaps(), "/trips")
  expect tab.texts(css(".trip h2"))
    == ["Pine → Temple", "Temple → Saddle", "Pine → Gate", "Pine → Saddle"]
  expect tab.texts(css(".score strong"))
    == ["Closes 2 gaps", "Closes 1 gap", "Closes 1 gap", "Closes 1 gap"]
  expect tab.texts(css(".trip:first-child :is(.gains li, .too-hard)"))
    == ["Ann finishes the ridge, 6.0 km", "Too long or steep for Bo."]
  expect tab.texts(css(".finishes")) == ["finishes the ridge, 6.0 km"]
  expect tab.texts(css(".trip:nth-child(2) :is(.score small, .effort, .gains li)")) == [
    "11.0 km of new ridge in all",
    "Whole day 12.0 km Climb 600 m On the ridge 8.0 km",
    "Ann closes 1 gap, 3.0 km",
    "Bo shortens 1 gap, 8.0 km",
  ]
}

test "the ranking and the members can be chosen, and the address keeps them" {
  tab = open_with(club_with_gaps(), "/trips")
  tab.click("Most new ridge")
  expect tab.texts(css(".trip h2"))[..2] == ["Temple → Saddle", "Pine → Temple"]
  tab.type("Plan for", "b")
  tab.click(role(:option, "Bo"))
  tab.reload()
  expect tab.texts(css(".trip h2")) == ["Temple → Saddle", "Pine → Gate"]
}

test "nothing is planned for a resting member, unless they're asked for" {
  var book = club_with_gaps()
  book.correct_member(bo, Member { ..book.members[bo], is_resting: true })
  tab = open_with(book, "/trips")
  expect tab.texts(css(".gains a")) == ["Ann", "Ann", "Ann"]
  tab.visit("/trips?who=2")
  expect tab.texts(css(".gains a")) == ["Bo", "Bo"]
}

test "a trip can be copied as a notice" {
  tab = open_with(club_with_gaps(), "/trips")
  tab.click(in_row("Pine → Gate", "Copy a notice"))
  expect tab.copied() == """
    Pine → Gate
    Start at Pine path (2.0 km side trail), finish at Gate road
    6.0 km, 300 m of climb
    - Bo closes 1 gap, 4.0 km
    Climb is counted from waypoint to waypoint, so the real climb may be more.
    """
}

test "a trip that's been walked is recorded with its route, and is then no longer proposed" {
  tab = open_with(club_with_gaps(), "/trips")
  tab.click(in_row("Pine → Temple", "We walked this"))
  expect tab.has_text(css("form [role=status]"), "The whole day is 19.0 km, with 1,100 m of climb.")
  expect not tab.is_checked("Ann")
  tab.click("Ann")
  tab.click("Save the outing")
  tab.click("Trips")
  expect tab.texts(css(".trip h2")) == ["Pine → Gate", "Temple → Saddle"]
}

test "a trip's profile runs in the direction that it's walked" {
  tab = open_with(club_with_gaps(), "/trips")
  expect tab.attribute(css(".trip:nth-child(2) polyline"), "points")
    == "100.00,48.00 62.50,0.00 0.00,80.00"
  expect tab.texts(css(".trip:nth-child(2) .landmark.first")) == ["Temple 600 m"]
}

test "a trip that closes no gap says how many it shortens" {
  tab = open_with(club_with_gaps(), "/trips?who=2")
  expect tab.texts(css(".score strong")) == ["Closes 1 gap", "Shortens 1 gap"]
}

test "a day that leaves one meter isn't called a finish, on its card or in the form" {
  var book = club_with_gaps()
  book.add_waypoint(Waypoint { name: "One more step", position: 20_001, height: 600 })
  tab = open_with(book, "/trips")
  expect tab.texts(css(".trip:first-child .gains li")) == ["Ann closes 2 gaps, 6.0 km"]
  expect tab.count(css(".finishes")) == 0
  tab.click(in_row("Pine → Temple", "We walked this"))
  tab.click("Ann")
  expect tab.texts(css(".credit")) == ["16.0 km 6.0 km new"]
  tab.click("Save the outing")
  expect tab.address() == "/outings" and not tab.has_text(css(".toasts"), "finished the ridge")
}

test "a trip that leaves some of a gap on both sides is said to split it, everywhere" {
  tab = open_with(hill_club(), "/trips")
  expect tab.texts(css(".trip h2")) == ["Pine → Saddle", "Pine → Gate"]
  expect tab.texts(css(".score strong")) == ["Shortens 1 gap, splits 1", "Shortens 1 gap"]
  expect tab.texts(css(".trip:first-child .gains li"))
    == ["Bo shortens 1 gap, 8.0 km", "Cy splits 1 gap, 8.0 km"]
  tab.click(in_row("Pine → Saddle", "Copy a notice"))
  expect (tab.copied() else "").contains("- Bo shortens 1 gap, 8.0 km\n- Cy splits 1 gap, 8.0 km")
  tab.click("Club")
  expect tab.texts(css(".pick strong")) == ["Shortens 1 gap, splits 1", "Shortens 1 gap"]
  tab.click("Cy")
  expect tab.texts(css(".advice")) == ["One day splits it: Pine → Saddle, 10.0 km, 600 m of climb."]
  tab.click("See all their day trips")
  expect tab.texts(css(".score strong")).first() == "Splits 1 gap"
}

// There's a member for each choice of the five stretches, and their limits vary.
fn club_with_every_gap() -> Book {
  var book = small_club()
  for choice in 0..32 {
    longest_day = 13_000 + choice % 3 * 4000
    id = book.add_member(Member { name: "M{choice}", longest_day, hardest_climb: 1500 })
    for i in 0..5 {
      if (choice >> i) % 2 == 1 { book.add_outing(walk(stops[i], stops[i + 1], [id]), today) }
    }
  }

  book
}

fn gaps_promised(line: Str, had: Int) -> Int? {
  match line.split(' ').list() {
    [_, "finishes", ..] => 0
    [_, "closes", count, ..] => had - (try count.to_int())
    [_, "splits", count, ..] => had + (try count.to_int())
    [_, "shortens", ..] => had
    else => none
  }
}

test "after each trip, everyone on its card has the gaps that it promised" {
  book = club_with_every_gap()
  tab = open_with(book, "/trips")
  while tab.is_visible("Show more trips") { tab.click("Show more trips") }
  for index, proposal in propose(book, book.members.keys()) {
    var after = copy book
    after.add_outing(walk(proposal.trip.from, proposal.trip.to, book.members.keys()), today)
    lines = tab.texts(css(".trip:nth-child({index + 1}) .gains li"))
    for gain in proposal.gains {
      line = lines.first_where(it => it.starts_with("{book.members[gain.member].name} ")) else ""
      expect gaps_promised(line, progress_of(book, gain.member).gaps.size)
        == progress_of(after, gain.member).gaps.size
    }
  }
}

test "a heading adds up the gaps that everyone shortens and splits" {
  var book = small_club()
  expect heading_of_middle_trip(book) == ["Splits 1 gap"]
  book.correct_member(bo, Member { ..book.members[bo], longest_day: 13_000 })
  expect heading_of_middle_trip(book) == ["Splits 2 gaps"]
  for name in ["Cy", "Di", "Ed"] {
    id = book.add_member(Member { ..book.members[bo], name })
    book.add_outing(walk(gate, pine, [id]), today)
  }

  expect heading_of_middle_trip(book) == ["Shortens 3 gaps, splits 2"]
}

fn heading_of_middle_trip(book: Book) -> List<Text> {
  open_with(book, "/trips").texts(in_row("Pine → Saddle", css(".score strong")))
}

test "Trips says once that the real climb may be more, and so does each notice" {
  caveat = "Climb is counted from waypoint to waypoint, so the real climb may be more."
  tab = open_with(hill_club(), each("/trips", "/trips?who=3&aim=most_new_ridge"))
  expect tab.screen().split_text(caveat).list().size == 2
  for trip in ["Pine → Saddle", "Pine → Gate"] {
    tab.click(in_row(trip, "Copy a notice"))
    notice = tab.copied() else ""
    expect notice.starts_with(trip) and notice.ends_with("\n{caveat}")
  }
}
