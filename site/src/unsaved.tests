// The browser's storage comes and goes while the secretary works.
import json
import test_tabs { BrowserTab, css, wait }
import ./page_helpers {
  agree, choose, cut_off_book, open_with, rename_club, restore, save_elsewhere, store_text,
  stored_text,
}
import ./rules/hill_club { hill_club }
import ./rules/small_club { small_club }

with test_tabs

type Step = rename | undo | redo | fill_storage | free_storage | dismiss_notices

// Each title is longer than the last, so it takes more room.
fn lengthen_title(tab: BrowserTab) { rename_club(tab, "{tab.title()}!") }

test "the page warns for as long as it shows a book that isn't stored" (steps: [Step; 8]) {
  set_time_limit(120s)
  tab = open_with(small_club(), "/")
  for step in steps {
    match step {
      :rename => lengthen_title(tab)
      :undo => if tab.is_enabled("Undo") { tab.click("Undo") }
      :redo => if tab.is_enabled("Redo") { tab.click("Redo") }
      :fill_storage => tab.set_storage_full(true)
      :free_storage => tab.set_storage_full(false)
      :dismiss_notices => {
        wait(1m)
        if tab.is_visible("Dismiss") { tab.click("Dismiss") }
      }
    }

    is_stored = stored_text(tab).contains("\"{tab.title()}\"")
    expect is_stored or tab.has_text(css("body"), "couldn't be saved")
  }
}

test "changes that weren't stored can be backed up, and are stored with the next that fits" {
  tab = open_with(small_club(), "/")
  tab.set_storage_full(true)
  lengthen_title(tab)
  expect tab.is_visible("That couldn't be saved on this device.")
  tab.click("Back them up")
  expect tab.downloads()[0].text().contains(`"Small Club!"`)
  tab.set_storage_full(false)
  lengthen_title(tab)
  expect not tab.is_visible("Back them up")
  tab.reload()
  expect tab.title() == "Small Club!!"
}

type Mishap = nothing | damaged | erased | replaced

// Some of these leave the book just as it's shown, or as this tab last stored it.
type Change = new_name | same_name | first_backup | fresh_backup | undo | redo

data Turn { mishap: Mishap, is_heard: Bool, is_full: Bool, change: Change }

fn shown_book(tab: BrowserTab) -> Text {
  choose(tab, "Back up or restore")
  for target in ["Download a backup", "Close"] { tab.click(target) }
  tab.downloads().last()?.text() else panic("a backup was just downloaded")
}

// Returns some JSON that's in the stored book if the change went in.
fn try_change(tab: BrowserTab, change: Change) -> Text {
  match change {
    :new_name | :same_name => {
      title = if change == :new_name { "{tab.title()}!" } else { tab.title() }
      rename_club(tab, title)
      "\"{title}\""
    }
    :first_backup | :fresh_backup => {
      backup = if change == :first_backup { json.encode(small_club()) } else { shown_book(tab) }
      choose(tab, "Back up or restore")
      restore(tab, backup.bytes)
      agree(tab)
      backup
    }
    :undo | :redo => {
      button = if change == :undo { "Undo" } else { "Redo" }
      if tab.is_enabled(button) { tab.click(button) }
      shown_book(tab)
    }
  }
}

fn take_turn(tab: BrowserTab, turn: Turn) {
  tab.set_storage_full(false)
  match turn.mishap {
    :nothing => {}
    :damaged => store_text(tab, cut_off_book, is_heard: turn.is_heard)
    :erased => store_text(tab, none, is_heard: turn.is_heard)
    :replaced => save_elsewhere(tab, hill_club(), is_heard: turn.is_heard)
  }

  was_damaged = stored_text(tab) == cut_off_book
  had_unstored_changes = tab.is_visible("Back them up")
  tab.set_storage_full(turn.is_full)
  meant = try_change(tab, turn.change)
  stored = stored_text(tab)

  report = tab.texts(css(".toast")).first() else return
  tab.click("Dismiss")
  if report.contains("couldn't be saved") {
    expect turn.is_full or had_unstored_changes
  } else {
    expect stored.contains(meant) and tab.count(css(".notice.danger")) == 0
  }

  if was_damaged and stored != cut_off_book {
    tab.click("Save a copy")
    expect tab.downloads().last()?.text() == cut_off_book
  }
}

test "whatever the page says that it has done is in the stored book" (turns: [Turn; 3]) {
  set_time_limit(120s)
  tab = open_with(small_club(), "/")
  for turn in turns { take_turn(tab, turn) }
}

test "a change that cancels out the unstored ones is said to be done only if it's stored" {
  set_time_limit(120s)
  tab = open_with(small_club(), "/")
  take_turn(tab, Turn { mishap: :nothing, is_heard: true, is_full: true, change: :new_name })
  change = each(Change.first_backup, Change.undo)
  take_turn(tab, Turn { mishap: each(Mishap.all), is_heard: true, is_full: false, change })
}
