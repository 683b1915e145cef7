import test_tabs { BrowserTab, css, open_tab }
import ./page_helpers {
  add_member, choose, open_with, rename_club, save_elsewhere, store_text, stored_text,
}
import ./rules/small_club { small_club }
import ./sample { sample_book }

with test_tabs

fn names(tab: BrowserTab) -> List<Text> { tab.texts(css("tbody a")) }

test "changes are undone one at a time, and can be redone" {
  tab = open_with(small_club(), "/members")
  expect tab.is_disabled("Undo")
  add_member(tab, "Cy")
  add_member(tab, "Di")
  tab.click("Undo")
  expect names(tab) == ["Ann", "Bo", "Cy"] and tab.is_visible("Undone: Added Di.")
  tab.click("Undo")
  expect tab.is_visible("Undone: Added Cy.") and tab.is_disabled("Undo")
  tab.click("Redo")
  tab.reload()
  expect names(tab) == ["Ann", "Bo", "Cy"]
}

test "two tabs with forms open both get their member in, and neither can undo the other's" {
  set_time_limit(120s)
  first = open_with(small_club(), "/members")
  second = open_tab("/members")
  second.click("Add a member")
  second.type("Name", "Di")
  add_member(first, "Cy")
  second.click("Save")
  expect names(first) == ["Ann", "Bo", "Cy", "Di"] and first.is_disabled("Undo")
  second.click("Undo")
  expect names(first) == ["Ann", "Bo", "Cy"] and second.is_disabled("Undo")
}

test "a tab that slept through another's change doesn't undo over it" {
  tab = open_with(small_club(), "/members")
  add_member(tab, "Cy")
  elsewhere = stored_text(tab).replace("Cy", "Cyrus")
  store_text(tab, elsewhere, is_heard: false)
  tab.click("Undo")
  expect names(tab) == ["Ann", "Bo", "Cyrus"]
}

test "two tabs with forms open can't both add the same name" {
  set_time_limit(120s)
  first = open_with(small_club(), "/members")
  second = open_tab("/members")
  second.click("Add a member")
  second.type("Name", "cy")
  add_member(first, "Cy")
  second.click("Save")
  expect second.has_text(css("form .alert"), "Another member has that name")
  expect names(first) == ["Ann", "Bo", "Cy"]
}

test "of two renames at once, the last wins" {
  (first, second) = (open_with(small_club(), "/"), open_tab("/"))
  for (tab, title) in [(first, "Night Owls"), (second, "Early Birds")] {
    choose(tab, "Rename the club")
    tab.type("The club's name", title)
  }

  for tab in [second, first] { tab.click("Save") }
  expect first.title() == "Night Owls" and second.title() == "Night Owls"
}

test "Undo goes back 50 changes, and no further" {
  set_time_limit(120s)
  tab = open_with(small_club(), "/")
  for number in 1..=51 { rename_club(tab, "Club {number}") }

  for _ in 0..50 { tab.click("Undo") }
  expect tab.texts(css("h1")) == ["Club 1"] and tab.is_disabled("Undo")
}

test "a form that was left open doesn't reopen a trail that another tab has closed" {
  set_time_limit(120s)
  first = open_with(small_club(), "/ridge?show=trails")
  first.click("Edit Pine path")
  second = open_tab("/ridge?show=trails")
  second.click("Edit Pine path")
  second.click("Closed, so don't plan trips on it")
  second.click("Save")
  first.type("Length (km)", "2.5")
  first.click("Save")
  expect second.texts(css("tbody tr"))[1] == "Pine path Closed Pine 2.0 km 300 m"
  expect first.has_text(css("form .alert"), "has changed since this form was opened")
}

test "a form that was left open doesn't give its name to a finisher in another book" {
  tab = open_with(small_club(), "/members/1")
  tab.click("Edit")
  save_elsewhere(tab, sample_book())
  tab.click("Save")
  tab.visit("/")
  expect tab.texts(css(".finishers a")) == ["Kim Yeong-su", "Lee Sun-ja"]
}

test "a tab whose change wasn't stored doesn't undo over another tab's work" {
  set_time_limit(120s)
  first = open_with(small_club(), "/members")
  first.set_storage_full(true)
  add_member(first, "Cy")
  add_member(first, "Ed")
  first.set_storage_full(false)
  second = open_tab("/members")
  add_member(second, "Di")
  for button in ["Undo", "Redo", "Undo", "Undo"] {
    first.click(button)
    second.reload()
    expect names(second) == ["Ann", "Bo", "Di"]
  }

  // With nothing of its own left to lose, it catches up.
  expect names(first) == ["Ann", "Bo", "Di"] and first.is_disabled("Redo")
  expect not first.is_visible("Back them up")
}
