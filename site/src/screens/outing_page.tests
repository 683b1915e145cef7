import test_tabs { BrowserTab, css, open_blank_tab, open_tab, wait }
import ../page_helpers { add_member, open_with }
import ../rules/book_helpers { today, walk }
import ../rules/club_ids { ann, bo, pine, pine_path, temple }
import ../rules/hill_club { club_with_programme }
import ../rules/member { Member }
import ../rules/ridge { Trail }
import ../rules/small_club { club_with_gaps }

with test_tabs

// Ann is missing Pine to Summit and Saddle to Rock, and Bo has only walked Pine to Summit.
fn start_temple_to_pine() -> BrowserTab {
  tab = open_with(club_with_gaps(), "/outings")
  tab.click("Record an outing")
  tab.type("Came onto the ridge at", "Temple (km 20.0)")
  tab.type("Left the ridge at", "Pine (km 4.0)")
  tab
}

test "each kind of form has its own title and Cancel, and only a saved outing can be removed" {
  (address, title, way_back, remove_buttons) = each(
    ("/outings/new", "Record an outing", "/outings", 0),
    ("/outings/planned/2027-03-13", "Record a planned day", "/programme", 0),
    ("/outings/4", "Correct an outing", "/outings", 1),
  )
  tab = open_with(club_with_programme(), address)
  expect tab.texts(css("h1")) == [title] and tab.title() == "{title} · Hill Club"
  expect tab.count("Remove this outing") == remove_buttons
  tab.click("Cancel")
  expect tab.address() == way_back
}

test "each member is credited from where they joined to where they went down" {
  tab = start_temple_to_pine()
  expect tab.texts(css("form [role=status]"))
    == ["16.0 km of ridge counts. The whole day is 19.0 km, with 1,200 m of climb."]
  tab.click("Bo")
  tab.type("Where Bo joined", "Joined at Rock")
  tab.type("Where Bo went down", "Went down at Summit")
  tab.click("Tick everyone")
  expect tab.texts(css(".credit")) == ["16.0 km finishes the ridge", "8.0 km 8.0 km new"]

  tab.click("Save the outing")
  expect tab.is_visible("Ann has finished the ridge!")
  expect not tab.has_text(css(".toasts"), "Bo")
  expect tab.texts(css("tbody tr")).first()
    == "Mar 1, 2027 Temple → Pine 16.0 km 2 1 part of the way"
  tab.visit("/members/2")
  expect tab.texts(css(".gaps h3")) == ["Gate – Pine 4.0 km", "Rock – Temple 5.0 km"]
}

test "an outing with nobody on it, or that's still to come, is refused" {
  tab = start_temple_to_pine()
  tab.click("Save the outing")
  expect tab.texts(css("form .alert")) == ["Tick at least one member who came."]
  tab.click("Ann")
  expect tab.count(css("form .alert")) == 0
  tab.type("Date", "2027-03-02")
  tab.click("Save the outing")
  expect tab.has_text(css("form .alert"), "That day hasn't come yet.")
}

test "an outing can be recorded once its day has come where the secretary is" {
  // At 16:00 UTC on March 1, it's already March 2 in Korea.
  open_with(club_with_gaps(), "/").close()
  tab = open_blank_tab()
  tab.set_time_zone("Asia/Seoul")
  wait(7h)
  tab.visit("/outings/new?up=9&down=7")
  expect tab.value("Date") == "2027-03-02"
  tab.click("Ann")
  tab.type("Date", "2027-03-03")
  tab.click("Save the outing")
  expect tab.has_text(css("form .alert"), "That day hasn't come yet.")
  tab.type("Date", "2027-03-02")
  tab.click("Save the outing")
  expect tab.address() == "/outings"
}

test "shortening the route doesn't give the whole day to someone who went down early" {
  tab = start_temple_to_pine()
  tab.click("Bo")
  tab.type("Where Bo went down", "Went down at Summit")
  tab.type("Left the ridge at", "Saddle (km 12.0)")
  expect tab.texts(css(".credit")) == ["Doesn't fit the route"]
  tab.click("Save the outing")
  expect tab.has_text(css("form .alert"), "on the day's route")
  tab.type("Where Bo went down", "To the end")
  tab.click("Save the outing")
  expect tab.address() == "/outings"
}

test "correcting an outing replaces its credit, and removing it takes that away" {
  tab = open_with(club_with_gaps(), "/outings/6")
  expect tab.texts(css(".credit")) == ["3.0 km 3.0 km new"]
  tab.type("Left the ridge at", "Gate (km 0.0)")
  tab.click("Save the outing")
  tab.visit("/members/2")
  expect tab.texts(css(".gaps h3")) == ["Pine – Temple 16.0 km"]
  tab.click("May 1, 2026")
  tab.click("Remove this outing")
  tab.visit("/members/2")
  expect tab.texts(css(".gaps h3")) == ["Gate – Temple 20.0 km"]
}

test "an open form follows Undo, so saving it can't bring the mistake back" {
  tab = open_with(club_with_gaps(), "/outings/6")
  tab.type("Note", "Wrong day")
  tab.click("Save the outing")
  tab.click(css("a[href='/outings/6']"))
  tab.click("Undo")
  expect tab.value("Note") == ""
}

test "leaving a half-filled form asks first" {
  tab = start_temple_to_pine()
  tab.click("Members")
  expect tab.browser_messages() == ["Leave without saving this outing?"]
  expect tab.address() == "/outings/new"
}

test "what's new on an outing goes by its date, and not by when it's written down" {
  tab = start_temple_to_pine()
  tab.click("Ann")
  tab.type("Date", "2026-04-30")
  expect tab.texts(css(".credit")) == ["16.0 km 16.0 km new"]
  tab.type("Date", "2026-05-01")
  tab.type("Came onto the ridge at", "Gate (km 0.0)")
  expect tab.texts(css(".credit")) == ["4.0 km walked before"]
}

test "a guest can be added in another tab while the form waits, and removed again" {
  set_time_limit(120s)
  tab = start_temple_to_pine()
  tab.click("Ann")
  other = open_tab("/members")
  add_member(other, "Cy")
  tab.click("Cy")
  expect tab.texts(css(".credit")) == ["16.0 km finishes the ridge", "16.0 km 16.0 km new"]
  other.click("Undo")
  tab.click("Save the outing")
  expect tab.texts(css("tbody tr")).first() == "Mar 1, 2027 Temple → Pine 16.0 km 1"
}

test "the places to join are in the order that the party reached them" {
  tab = start_temple_to_pine()
  tab.click("Ann")
  expect tab.texts(css("select[aria-label='Where Ann joined'] option"))
    == ["From the start", "Joined at Rock", "Joined at Saddle", "Joined at Summit"]
}

test "an outing opens again as it was saved" {
  tab = start_temple_to_pine()
  tab.click("Bo")
  tab.type("Where Bo joined", "Joined at Rock")
  tab.click("Save the outing")
  tab.click("Mar 1, 2027")
  expect tab.has_text(css("form [role=status]"), "The whole day is 19.0 km, with 1,200 m of climb.")
  expect tab.texts(css(".credit")) == ["11.0 km 8.0 km new"] and not tab.is_checked("Ann")
}

test "the form doesn't assume a resting member, or a closed trail" {
  var book = club_with_gaps()
  book.correct_member(bo, Member { ..book.members[bo], is_resting: true })
  closed = Trail { ..book.ridge.trails[pine_path], is_closed: true }
  book.correct_trail(pine_path, closed)
  tab = open_with(book, "/outings/new")
  tab.click("Tick all who aren't resting")
  tab.type("Came onto the ridge at", "Pine (km 4.0)")
  expect tab.is_checked("Ann") and not tab.is_checked("Bo") and tab.value("Way up") == ""
}

test "those who finish together are announced together" {
  tab = start_temple_to_pine()
  tab.type("Left the ridge at", "Gate (km 0.0)")
  tab.click("Tick everyone")
  tab.click("Save the outing")
  expect tab.is_visible("Ann and Bo have finished the ridge!")
}

test "correcting the outing that finished the ridge doesn't count its old route" {
  var book = club_with_gaps()
  id = book.add_outing(walk(temple, pine, [ann], day: 9), today)
  tab = open_with(book, "/outings/{Int(id)}")
  expect tab.texts(css(".credit")) == ["16.0 km finishes the ridge"]
  tab.type("Where Ann went down", "Went down at Summit")
  expect tab.texts(css(".credit")) == ["13.0 km 3.0 km new"]
}

test "a finisher doesn't finish again" {
  var book = club_with_gaps()
  book.add_outing(walk(temple, pine, [ann]), today)
  tab = open_with(book, "/outings/new?up=9&down=7")
  tab.click("Ann")
  expect tab.texts(css(".credit")) == ["16.0 km walked before"]
  tab.click("Save the outing")
  expect tab.address() == "/outings" and not tab.has_text(css(".toasts"), "finished the ridge")
}

test "mending one of a trip's trails in another tab doesn't clear who came" {
  set_time_limit(120s)
  tab = open_with(club_with_gaps(), "/outings/new?up=9&down=7")
  tab.click("Tick everyone")
  tab.type("Where Bo joined", "Joined at Rock")
  other = open_tab("/ridge?show=trails")
  other.click("Edit Pine path")
  other.type("Joins the ridge at", "Summit (km 7.0)")
  other.click("Save")
  expect tab.is_checked("Ann") and tab.is_checked("Bo")
  tab.type("Left the ridge at", "Summit (km 7.0)")
  expect tab.texts(css(".credit")) == ["13.0 km 3.0 km new", "8.0 km 8.0 km new"]
  tab.click("Save the outing")
  expect tab.address() == "/outings"
}
