// Undo and Redo while an outing's form is open.
import test_tabs { BrowserTab, css }
import ../page_helpers { open_with, stored_book }
import ../rules/hill_club { club_with_programme }

with test_tabs

fn start_outing(tab: BrowserTab, date: Str, from: Str, to: Str) {
  tab.click("Record an outing")
  tab.type("Date", date)
  tab.type("Came onto the ridge at", from)
  tab.type("Left the ridge at", to)
}

fn add_member(tab: BrowserTab, name: Str) {
  for target in ["Members", "Add a member"] { tab.click(target) }
  tab.type("Name", name)
  tab.click("Save")
}

fn logged_dates(tab: BrowserTab) -> List<Text> {
  stored_book(tab).outings.map((_, outing) => "{outing.date}")
}

test "a mistaken tick on one outing can't cost the outing before" {
  set_time_limit(120s)
  tab = open_with(club_with_programme(), "/outings")
  start_outing(tab, "2027-02-06", "Saddle (km 12.0)", "Temple (km 15.0)")
  for target in ["Ann", "Save the outing"] { tab.click(target) }
  start_outing(tab, "2027-02-13", "Gate (km 0.0)", "Pine (km 4.0)")
  for name in ["Cy", "Bo"] { tab.click(name) }
  expect tab.is_disabled("Undo")
  for target in ["Bo", "Save the outing"] { tab.click(target) }
  expect tab.count(css("tbody tr")) == 3
  tab.click("Club")
  expect tab.texts(css(".finishers a")) == ["Ann"]
  expect tab.texts(css(".walkers .share")) == ["Finished", "26% 1 gap", "26% 1 gap"]

  tab.click("Undo")
  expect logged_dates(tab) == ["2026-05-02", "2027-02-06"]
  tab.click("Redo")
  expect logged_dates(tab) == ["2026-05-02", "2027-02-06", "2027-02-13"]
}

test "Redo comes back once the form is put back as it opened" {
  tab = open_with(club_with_programme(), "/")
  add_member(tab, "Di")
  for target in ["Undo", "Outings", "Record an outing"] { tab.click(target) }
  expect tab.is_enabled("Redo") and tab.is_visible("0 of 3")
  tab.click("Bo")
  expect tab.is_disabled("Redo")
  for target in ["Bo", "Redo"] { tab.click(target) }
  expect tab.is_visible("Di") and tab.is_visible("0 of 4")
}
