// Each kind of entry has its form open while another tab changes the book.
import test_tabs { BrowserTab, css }
import ./page_helpers { open_with, save_elsewhere, store_text, stored_text }
import ./rules/book_helpers { today, walk }
import ./rules/club_ids { ann, bo, gate, pine, pine_path, summit }
import ./rules/member { Member }
import ./rules/outing { Outing, OutingId }
import ./rules/ridge { Trail, Waypoint }
import ./rules/small_club { club_with_gaps }

with test_tabs

// `word` is in that entry alone. Nothing depends on any of them, so each can be removed.
table Entry | word: Str   | address: Str         | opener: Str      | field: Str       | typed: Str {
  member    | "Cy"        | "/members/7"         | "Edit"           | "Most climb (m)" | "777"
  waypoint  | "Spring"    | "/ridge"             | "Edit Spring"    | "Height (m)"     | "777"
  trail     | "Pine path" | "/ridge?show=trails" | "Edit Pine path" | "Climb (m)"      | "777"
  outing    | "Misty"     | "/outings"           | "May 9, 2026"    | "Date"           | "1777-05-09"
}

fn start_editing(entry: Entry) -> BrowserTab {
  var book = club_with_gaps()
  book.add_member(Member { name: "Cy", longest_day: 9000, hardest_climb: 500 })
  book.add_waypoint(Waypoint { name: "Spring", position: 5000, height: 1000 })
  book.add_outing(Outing { ..walk(gate, pine, [ann], day: 9), note: "Misty" }, today)
  tab = open_with(book, entry.address)
  tab.click(entry.opener)
  tab.type(entry.field, entry.typed)
  tab
}

// A tab that's asleep doesn't hear of the change.
fn change_elsewhere(tab: BrowserTab, word: Str, is_heard: Bool) {
  store_text(tab, stored_text(tab).replace(word, "{word} II"), is_heard)
}

const save = css("form footer .primary")
const remove = css("form footer .danger")

test "no form saves over, or removes, an entry that has changed since it was opened" {
  set_time_limit(120s)
  entry = each(Entry.all)
  is_heard = each(true, false)
  tab = start_editing(entry)
  change_elsewhere(tab, entry.word, is_heard)
  theirs = stored_text(tab)
  for button in [save, remove] {
    tab.click(button)
    expect stored_text(tab) == theirs and tab.value(entry.field) == entry.typed
    expect tab.has_text(css("form .alert"), "has changed since this form was opened")
  }
}

test "a change to some other entry doesn't stop a form, and both changes are kept" {
  set_time_limit(120s)
  entry = each(Entry.all)
  tab = start_editing(entry)
  change_elsewhere(tab, "Temple steps", is_heard: each(true, false))
  button = each(save, remove)
  tab.click(button)
  expect tab.count(css("form .alert")) == 0 and stored_text(tab).contains("Temple steps II")
  expect stored_text(tab).contains("777") == (button == save)
  expect stored_text(tab).contains(entry.word) == (button == save)
}

type Change = move_trail | remove_trail | add_waypoint | rename_member | correct_outing

test "what's entered for an outing stays in its form, whatever changes in the book" {
  set_time_limit(120s)
  var book = club_with_gaps()
  tab = open_with(book, each("/outings/new", "/outings/new?up=9&down=7", "/outings/6"))
  tab.click("Ann")
  tab.type("Note", "Misty")
  for change in Change.all {
    match change {
      :move_trail =>
        book.correct_trail(pine_path, Trail { ..book.ridge.trails[pine_path], junction: summit })
      :remove_trail => book.remove_trail(pine_path)
      :add_waypoint => book.add_waypoint(Waypoint { name: "Spring", position: 5000, height: 1000 })
      :rename_member => book.correct_member(bo, Member { ..book.members[bo], name: "Bob" })
      :correct_outing => book.correct_outing(OutingId(6), walk(gate, pine, [bo]), today)
    }

    save_elsewhere(tab, book)
    expect tab.is_checked("Ann") and tab.value("Note") == "Misty"
  }
}
