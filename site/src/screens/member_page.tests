import test_tabs { css }
import ../page_helpers { open_with, save_elsewhere }
import ../rules/book_helpers { today, walk }
import ../rules/club_ids { ann, bo, gate, pine, temple }
import ../rules/hill_club { hill_club }
import ../rules/member { Member }
import ../rules/ridge { Trail }
import ../rules/small_club { club_with_gaps, small_club }

with test_tabs

test "a member's page lists each gap with its stretches" {
  tab = open_with(club_with_gaps(), "/")
  tab.click("Bo")
  expect tab.texts(css(".stats dd")) == ["3.0 km", "15%", "17.0 km", "2"]
  expect tab.texts(css(".gaps h3")) == ["Gate – Pine 4.0 km", "Summit – Temple 13.0 km"]
  expect tab.texts(css(".stretches li")) == [
    "Gate – Pine 4.0 km",
    "Summit – Saddle 5.0 km",
    "Saddle – Rock 3.0 km",
    "Rock – Temple 5.0 km",
  ]
  expect tab.count(css("polygon.missing")) == 2 and tab.count(css(".certificate")) == 0
}

test "a finisher has a certificate, dated by the last gap and not by the last outing" {
  var book = club_with_gaps()
  book.add_outing(walk(temple, pine, [ann], day: 9), today)
  book.add_outing(walk(gate, pine, [ann], day: 16), today)
  tab = open_with(book, "/members/1")
  expect tab.has_text(css(".certificate"), "closed the last gap on May 9, 2026.")
  expect tab.texts(css("tbody tr"))[..2]
    == ["May 16, 2026 Gate – Pine 4.0 km Walked before", "May 9, 2026 Pine – Temple 16.0 km 6.0 km"]
}

test "a member who has walked can rest, but can't be removed" {
  tab = open_with(club_with_gaps(), "/members/2")
  tab.click("Edit")
  tab.click("Remove")
  expect tab.has_text(css("form .alert"), "Mark them as resting instead.")
  tab.click("Resting, so don't plan trips for them")
  tab.click("Save")
  expect tab.texts(css("hgroup p")) == ["Comfortable with 12.0 km and 800 m of climb · Resting"]
}

test "a member who was added by mistake can be removed" {
  tab = open_with(small_club(), "/members/2")
  tab.click("Edit")
  tab.click("Remove")
  expect tab.address() == "/members" and tab.texts(css("tbody a")) == ["Ann"]
  expect tab.is_visible("Removed Bo.")
  tab.visit("/members/2")
  expect tab.is_visible("That page isn't in the book")
}

test "each gap has the day that does most for it, if they can manage one" {
  tab = open_with(club_with_gaps(), "/members/2")
  expect tab.texts(css(".advice")) == [
    "One day closes it: Pine → Gate, 6.0 km, 300 m of climb.",
    "One day shortens it: Temple → Saddle, 12.0 km, 600 m of climb.",
  ]
  tab.click("Edit")
  tab.type("Longest day (km)", "11.9")
  tab.click("Save")
  expect tab.texts(css(".advice")).last() == "No day trip within their limits reaches it."
}

test "the profile is cut away over each gap" {
  tab = open_with(club_with_gaps(), "/members/1")
  expect tab.attribute(css("polygon:nth-of-type(2)"), "points")
    == "20.00,100 20.00,44.44 35.00,0.00 35.00,100"
  expect tab.attribute(css("polygon:nth-of-type(3)"), "points")
    == "60.00,100 60.00,53.33 75.00,26.67 75.00,100"
}

const no_trip = "No trip between open side trails reaches it."
const beyond_limits = "No day trip within their limits reaches it."

test "a member's limits aren't blamed for a gap that no trip reaches" {
  tab = open_with(hill_club(), "/members/1")
  expect tab.texts(css(".advice")) == [no_trip]
  tab.visit("/members/2")
  tab.click("Edit")
  tab.type("Longest day (km)", "5")
  tab.click("Save")
  expect tab.texts(css(".advice")) == [beyond_limits]
  tab.visit("/ridge?show=trails")
  tab.click("Edit Saddle path")
  tab.click("Closed, so don't plan trips on it")
  tab.click("Save")
  tab.visit("/members/2")
  expect tab.texts(css(".advice")) == [no_trip]
}

test "limits are blamed just where lifting them would bring a trip, whichever trails are open" {
  set_time_limit(120s)
  var book = club_with_gaps()
  book.add_trail(Trail { name: "Pine steps", junction: pine, length: 500, climb: 300 })
  member = each(ann, bo)
  tab = open_with(book, "/members/{Int(member)}")
  for choice in 0..32 {
    for i, id in book.ridge.trails.keys() {
      book.correct_trail(id, Trail { ..book.ridge.trails[id], is_closed: (choice >> i) % 2 == 1 })
    }

    book.correct_member(member, Member { name: "Di", longest_day: 100_000, hardest_climb: 10_000 })
    save_elsewhere(tab, book)
    is_reached = tab.texts(css(".advice")).map(advice => advice.starts_with("One day"))
    book.correct_member(member, Member { name: "Di", longest_day: 0, hardest_climb: 0 })
    save_elsewhere(tab, book)
    expect is_reached.size == 2
    expect tab.texts(css(".advice"))
      == is_reached.map(it => Text(if it { beyond_limits } else { no_trip }))
  }
}
