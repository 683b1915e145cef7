import test_tabs { css }
import ../page_helpers { open_with }
import ../rules/book_helpers { today, walk }
import ../rules/club_ids { ann, bo, pine, temple }
import ../rules/small_club { club_with_gaps }

with test_tabs

test "the roll shows what each member has walked, and their limits" {
  tab = open_with(club_with_gaps(), "/members")
  expect tab.texts(css("tbody tr"))
    == ["Ann 14.0 km 2 20.0 km 1,500 m", "Bo 3.0 km 2 12.0 km 800 m"]
}

test "a new member has the whole ridge to walk, and is still there after a reload" {
  tab = open_with(club_with_gaps(), "/members")
  tab.click("Add a member")
  tab.type("Name", " Ahn ")
  tab.type("Longest day (km)", "12.5")
  tab.click("Save")
  tab.reload()
  expect tab.texts(css("tbody tr")).first() == "Ahn 0.0 km 1 12.5 km 900 m"
}

test "a blank name or a namesake is refused, and the form keeps what was typed" {
  tab = open_with(club_with_gaps(), "/members")
  tab.click("Add a member")
  tab.type("Name", "  ")
  tab.type("Most climb (m)", "650")
  tab.click("Save")
  expect tab.texts(css("form .alert")) == ["The name can't be blank."]
  tab.type("Name", "bo")
  tab.click("Save")
  expect tab.has_text(css("form .alert"), "Another member has that name")
  expect tab.value("Most climb (m)") == "650"
  tab.click("Cancel")
  expect tab.texts(css("tbody tr")).size == 2
}

test "only a member with no gaps is called a finisher" {
  var book = club_with_gaps()
  book.add_outing(walk(pine, temple, [ann, bo]), today)
  tab = open_with(book, "/members")
  expect tab.texts(css("tbody tr"))
    == ["Ann Finisher 20.0 km 0 20.0 km 1,500 m", "Bo 16.0 km 1 12.0 km 800 m"]
}
