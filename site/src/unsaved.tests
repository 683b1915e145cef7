// The browser's storage comes and goes while the secretary works.
import test_tabs { BrowserTab, css, wait }
import ./page_helpers { open_with }
import ./rules/small_club { small_club }

with test_tabs

type Step = rename | undo | redo | fill_storage | free_storage | dismiss_notices

// Each title is longer than the last, so it takes more room.
fn rename(tab: BrowserTab) {
  title = tab.title()
  tab.click("Book")
  tab.click("Rename the club")
  tab.type("The club's name", "{title}!")
  tab.click("Save")
}

test "the page warns for as long as it shows a book that isn't stored" (steps: [Step; 8]) {
  set_time_limit(120s)
  tab = open_with(small_club(), "/")
  for step in steps {
    match step {
      :rename => rename(tab)
      :undo => if tab.is_enabled("Undo") { tab.click("Undo") }
      :redo => if tab.is_enabled("Redo") { tab.click("Redo") }
      :fill_storage => tab.set_storage_full(true)
      :free_storage => tab.set_storage_full(false)
      :dismiss_notices => {
        wait(1m)
        if tab.is_visible("Dismiss") { tab.click("Dismiss") }
      }
    }

    is_stored = (tab.stored(:unsent, "book") else "").contains("\"{tab.title()}\"")
    expect is_stored or tab.has_text(css("body"), "couldn't be saved")
  }
}

test "changes that weren't stored can be backed up, and are stored with the next that fits" {
  tab = open_with(small_club(), "/")
  tab.set_storage_full(true)
  rename(tab)
  expect tab.is_visible("That couldn't be saved on this device.")
  tab.click("Back them up")
  expect tab.downloads()[0].text().contains(`"Small Club!"`)
  tab.set_storage_full(false)
  rename(tab)
  expect not tab.is_visible("Back them up")
  tab.reload()
  expect tab.title() == "Small Club!!"
}
