import test_tabs { BrowserTab, css, in_row }
import ../page_helpers { open_with, save_elsewhere }
import ../rules/book { Book }
import ../rules/book_helpers { season, set_seasons }
import ../rules/club_ids { pine_path, saddle_path }
import ../rules/hill_club { club_with_steps }

with test_tabs

fn enter_season(tab: BrowserTab, number: Int, from: (Str, Int), to: (Str, Int)) {
  for (end, (month, day)) in [("first", from), ("last", to)] {
    tab.type("Season {number}, {end} month", month)
    tab.type("Season {number}, {end} day", "{day}")
  }
}

fn club_with_seasons() -> Book {
  var book = club_with_steps()
  set_seasons(edit book, pine_path, [season((11, 15), (3, 13)), season((7, 1), (7, 1))])
  book
}

fn edit_pine_path(book: Book) -> BrowserTab {
  tab = open_with(book, "/ridge?show=trails")
  tab.click("Edit Pine path")
  tab
}

test "a trail takes several seasons, but not one that ends on April 31" {
  tab = edit_pine_path(club_with_steps())
  for _ in 0..3 { tab.click("Add a season") }
  enter_season(tab, 1, ("November", 15), ("March", 13))
  enter_season(tab, 2, ("February", 29), ("April", 31))
  enter_season(tab, 3, ("July", 1), ("July", 1))
  tab.click("Save")
  expect tab.texts(css("form .alert")) == ["Season 2 has a day that its month never has."]
  expect tab.is_disabled("Undo")
  tab.click("Remove season 2")
  tab.click("Save")
  expect tab.texts(in_row("Pine path", css(".seasons")))
    == ["Shut November 15 to March 13 and July 1 to July 1"]
  tab.click("Undo")
  expect tab.count(css(".seasons")) == 0
}

test "a trail keeps its seasons when something else is corrected" {
  tab = edit_pine_path(club_with_seasons())
  tab.type("Length (km)", "2")
  tab.click("Save")
  tab.reload()
  expect tab.texts(css("tbody tr"))[1]
    == "Pine path Shut November 15 to March 13 and July 1 to July 1 Pine 2.0 km 100 m"
}

test "Escape asks about a season that's been added, changed or removed, and only then" {
  tab = edit_pine_path(club_with_seasons())
  tab.press("escape")
  expect tab.count(css("dialog")) == 0
  tab.click("Edit Pine path")
  match each("add", "change", "remove") {
    "add" => tab.click("Add a season")
    "change" => tab.type("Season 2, last day", "2")
    else => tab.click("Remove season 2")
  }

  tab.press("escape")
  expect tab.browser_messages() == ["Discard what you've entered?"]
  expect tab.count(css("dialog")) == 1
}

test "a form that was left open doesn't erase a season that another tab has added" {
  tab = edit_pine_path(club_with_steps())
  save_elsewhere(tab, club_with_seasons(), is_heard: each(true, false))
  tab.click("Save")
  expect tab.has_text(css("form .alert"), "has changed since this form was opened")
}

test "Trips shows a season on each card that uses the trail, and ranks as it did" {
  var book = club_with_steps()
  set_seasons(edit book, saddle_path, [season((2, 15), (4, 30))])
  tab = open_with(book, "/trips")
  expect tab.texts(css(".trip h2")) == ["Saddle → Temple", "Pine → Saddle", "Pine → Gate"]
  shown: List<Text> = ["Saddle path is shut February 15 to April 30."]
  expect [1, 2, 3].map(rank => tab.texts(css(".trip:nth-child({rank}) .seasons")))
    == [shown, shown, []]
}
