import test_tabs { BrowserTab, css, role }
import ../page_helpers { open_with }
import ../rules/book_helpers { today, walk }
import ../rules/club_ids { ann, gate, temple }
import ../rules/ridge { Waypoint }
import ../rules/small_club { club_with_gaps }

with test_tabs

fn type_waypoint(tab: BrowserTab, name: Str, km: Str) {
  tab.click("Add a waypoint")
  tab.type("Name", name)
  tab.type("Along the ridge (km)", km)
  tab.type("Height (m)", "1000")
}

test "a waypoint in the middle of a stretch changes nobody's progress" {
  tab = open_with(club_with_gaps(), "/ridge")
  type_waypoint(tab, "Spring", "5.25")
  expect tab.is_visible("This splits Pine – Summit. Nobody's progress changes.")
  tab.click("Save")
  expect tab.texts(css("tbody tr"))[1..3]
    == ["Pine Pine path 4.0 km 900 m", "Spring 5.25 km 1,000 m"]
  tab.click("Club")
  expect tab.texts(css(".walkers .share")) == ["70% 2 gaps", "15% 2 gaps"]
  tab.click("Ann")
  expect tab.texts(css(".stretches li"))[..2]
    == ["Pine – Spring 1.25 km", "Spring – Summit 1.75 km"]
}

test "making the ridge longer, even backward, leaves a finisher with a gap" {
  var book = club_with_gaps()
  book.add_outing(walk(gate, temple, [ann]), today)
  tab = open_with(book, "/ridge")
  type_waypoint(tab, "Bridge", "-0.1")
  expect tab.is_visible("This makes the ridge longer, so everyone will have more to walk.")
  tab.click("Save")
  tab.click("Club")
  expect tab.texts(css(".walkers .share")).first() == "99% 1 gap"
    and tab.count(css(".finishers")) == 0
  tab.click("Undo")
  expect tab.texts(css(".walkers .share")).first() == "Finished"
    and tab.count(css(".finishers")) == 1
}

test "correcting a distance changes the kilometers, but not who walked which stretch" {
  tab = open_with(club_with_gaps(), "/ridge")
  tab.click("Edit Summit")
  tab.type("Along the ridge (km)", "13")
  tab.click("Save")
  expect tab.has_text(css("form .alert"), "has to stay between its neighbors")
  tab.click("Remove")
  expect tab.has_text(css("form .alert"), "An outing in the book depends on that.")
  tab.type("Along the ridge (km)", "8")
  tab.click("Save")
  tab.visit("/members/2")
  expect tab.texts(css(".gaps h3")) == ["Gate – Pine 4.0 km", "Summit – Temple 12.0 km"]
}

test "a distance that isn't a number, or that's taken, isn't saved" {
  tab = open_with(club_with_gaps(), "/ridge")
  type_waypoint(tab, "Spring", "five")
  tab.click("Save")
  tab.type("Along the ridge (km)", "7")
  tab.click("Save")
  expect tab.texts(css("form .alert")) == ["There's already a waypoint at that distance."]
  tab.click("Cancel")
  expect tab.texts(css("tbody tr")).size == 6
}

test "a new side trail opens up new trips, and earns nobody anything" {
  tab = open_with(club_with_gaps(), "/ridge")
  tab.click(role(:tab, "Side trails"))
  tab.click("Add a side trail")
  tab.type("Name", "Cable car")
  tab.type("Joins the ridge at", "Summit (km 7.0)")
  tab.type("Length (km)", "0.5")
  tab.type("Climb (m)", "50")
  tab.click("Save")
  expect tab.texts(css("tbody tr"))[2] == "Cable car Summit 0.5 km 50 m"
  tab.click("Trips")
  expect tab.texts(css(".trip h2")).first() == "Summit → Gate"
  tab.click("Show more trips")
  expect tab.texts(css(".trip h2")).has("Summit → Saddle")
  tab.click("Club")
  expect tab.texts(css(".walkers .share")) == ["70% 2 gaps", "15% 2 gaps"]
}

test "no trip uses a trail that's closed or removed" {
  tab = open_with(club_with_gaps(), "/ridge?show=trails")
  tab.click("Edit Pine path")
  tab.click("Closed, so don't plan trips on it")
  tab.click("Save")
  tab.click("Edit Gate road")
  tab.click("Remove")
  expect tab.texts(css("tbody tr")).first() == "Pine path Closed Pine 2.0 km 300 m"
  tab.click("Trips")
  expect tab.texts(css(".trip h2")) == ["Temple → Saddle"]
}

test "a pasted list goes in whole or not at all" {
  field = "Name, km and height, one waypoint to a line"
  tab = open_with(club_with_gaps(), "/ridge")
  tab.click("Paste a list")
  tab.type(field, "Spring, 5, 1000\nCairn, 9")
  tab.click("Save")
  expect tab.texts(css("form .alert"))
    == ["Line 2 isn't a name, a distance and a height: “Cairn, 9”"]
  tab.type(field, "Spring, 5, 1000\nCairn, 7, 1200")
  tab.click("Save")
  expect tab.texts(css("form .alert"))
    == ["Line 2 is at a distance where there's already a waypoint: “Cairn, 7, 1200”"]
  tab.type(field, "Spring, 5, 1000\nCairn, 9, 1200")
  tab.click("Save")
  expect tab.is_visible("Added 2 waypoints.") and tab.texts(css("tbody tr")).size == 8
}

test "removing a waypoint that no outing names changes nobody's progress" {
  var book = club_with_gaps()
  book.add_waypoint(Waypoint { name: "Spring", position: 5000, height: 1000 })
  tab = open_with(book, "/ridge")
  tab.click("Edit Spring")
  tab.click("Remove")
  expect tab.is_visible("Removed Spring.") and tab.texts(css("tbody tr")).size == 6
  tab.click("Club")
  expect tab.texts(css(".walkers .share")) == ["70% 2 gaps", "15% 2 gaps"]
}
