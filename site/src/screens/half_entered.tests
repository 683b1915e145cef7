// Undo and Redo while an outing's form is open.
import json
import test_tabs { BrowserTab, css, in_row, role }
import ../page_helpers { add_member, agree, choose, open_with, restore, stored_book }
import ../rules/book_helpers { plan, today, walk }
import ../rules/club_ids { ann, gate, gate_road, pine_path, saddle, saddle_path }
import ../rules/hill_club { club_with_programme }
import ../rules/member { Member }
import ../rules/outing { Outing, OutingId }

with test_tabs

fn start_outing(tab: BrowserTab, date: Str, from: Str, to: Str) {
  tab.click("Record an outing")
  tab.type("Date", date)
  tab.type("Came onto the ridge at", from)
  tab.type("Left the ridge at", to)
}

fn logged_dates(tab: BrowserTab) -> List<Text> {
  stored_book(tab).outings.map((_, outing) => "{outing.date}")
}

test "a mistaken tick on one outing can't cost the outing before" {
  set_time_limit(120s)
  tab = open_with(club_with_programme(), "/outings")
  start_outing(tab, "2027-02-06", "Saddle (km 12.0)", "Temple (km 15.0)")
  for target in ["Ann", "Save the outing"] { tab.click(target) }
  start_outing(tab, "2027-02-13", "Gate (km 0.0)", "Pine (km 4.0)")
  for name in ["Cy", "Bo"] { tab.click(name) }
  expect tab.is_disabled("Undo")
  for target in ["Bo", "Save the outing"] { tab.click(target) }
  expect tab.count(css("tbody tr")) == 3
  tab.click("Club")
  expect tab.texts(css(".finishers a")) == ["Ann"]
  expect tab.texts(css(".walkers .share")) == ["Finished", "26% 1 gap", "26% 1 gap"]

  tab.click("Undo")
  expect logged_dates(tab) == ["2026-05-02", "2027-02-06"]
  tab.click("Redo")
  expect logged_dates(tab) == ["2026-05-02", "2027-02-06", "2027-02-13"]
}

test "Redo comes back once the form is put back as it opened" {
  tab = open_with(club_with_programme(), "/members")
  add_member(tab, "Di")
  for target in ["Undo", "Outings", "Record an outing"] { tab.click(target) }
  expect tab.is_enabled("Redo") and tab.is_visible("0 of 3")
  tab.click("Bo")
  expect tab.is_disabled("Redo")
  for target in ["Bo", "Redo"] { tab.click(target) }
  expect tab.is_visible("Di") and tab.is_visible("0 of 4")
}

const first_outing = OutingId(4)

// The clicks that open each kind of outing form.
const forms: List<List<Text>> = [
  ["Outings", "May 2, 2026"],
  ["Programme", "We walked this"],
  ["Trips", in_row("Pine → Saddle", "We walked this")],
]

// There's one change to undo, which added Di, and one to redo, which adds Ed.
fn open_with_history(clicks: [Text]) -> BrowserTab {
  var book = club_with_programme()
  book.add_day(plan(today, pine_path, saddle_path), today)
  outing = Outing { ..book.outings[first_outing], way_up: gate_road, way_down: saddle_path }
  book.correct_outing(first_outing, outing, today)
  tab = open_with(book, "/members")
  for name in ["Di", "Ed"] { add_member(tab, name) }
  tab.click("Undo")
  for target in clicks { tab.click(target) }
  tab
}

fn is_history_held(tab: BrowserTab) -> Bool { tab.is_disabled("Undo") and tab.is_disabled("Redo") }

fn is_history_whole(tab: BrowserTab) -> Bool {
  var member_counts = List<Int>()
  for button in ["Redo", "Undo", "Undo"] {
    tab.click(button)
    member_counts.push(stored_book(tab).members.size)
  }

  member_counts == [5, 4, 3]
}

// Every field that the forms have, with something to enter. A checkbox has none.
const entries: List<(Text, Text?)> = [
  ("Date", "2027-02-06"),
  ("Note", "Misty"),
  ("Came onto the ridge at", "Summit (km 7.0)"),
  ("Way up", "No side trail"),
  ("Left the ridge at", "Temple (km 15.0)"),
  ("Way down", "No side trail"),
  ("Ann", none),
  ("Bo", none),
  ("Cy", none),
  ("Di", none),
  ("Where Ann joined", "Joined at Pine"),
  ("Where Ann went down", "Went down at Pine"),
  ("Where Bo joined", "Joined at Summit"),
  ("Where Bo went down", "To the end"),
]

test "any entry in any outing's form holds Undo and Redo, until it's put back" {
  set_time_limit(120s)
  tab = open_with_history(each(forms))
  fields = entries.filter(((label, text)) => text is none or tab.count(role(:field, label)) > 0)
  expect fields.size == tab.count(css("form :is(input, select)"))

  opened_with = fields.filter(it => it.1 is not none).map(it => (it.0, tab.value(it.0)))
  for (label, text) in fields {
    if text is some(typed) { tab.type(label, typed) } else { tab.click(label) }
    expect is_history_held(tab)

    // One field can reset another, as a waypoint does its trail.
    if text is none { tab.click(label) }
    for (field, value) in opened_with {
      if tab.value(field) != value { tab.type(field, value) }
    }

    expect tab.is_enabled("Undo") and tab.is_enabled("Redo")
  }

  expect is_history_whole(tab)
}

test "Undo and Redo are held for just as long as the entries are there to lose" {
  set_time_limit(120s)
  tab = open_with_history(each(forms))
  tab.type("Date", "2027-03-02")
  for target in ["Tick everyone", "Save the outing", "Cancel"] { tab.click(target) }
  expect tab.count(css("form .alert")) == 1 and is_history_held(tab)

  tab.set_allowed(:dialogs, true)
  match each("Back", "Cancel", "Members", "Save the outing") {
    "Back" => tab.back()
    "Save the outing" => {
      tab.type("Date", "2027-03-01")
      for target in ["Save the outing", "Undo", "Undo"] { tab.click(target) }
      expect stored_book(tab).members.size == 3
      return
    }
    link => tab.click(link)
  }

  expect is_history_whole(tab)
}

test "a form that follows Undo and Redo is still untouched, even when its party changes" {
  set_time_limit(120s)
  var book = club_with_programme()
  di = book.add_member(Member { ..book.members[ann], name: "Di" })
  book.correct_outing(first_outing, walk(gate, saddle, [ann, di], day: 2), today)
  tab = open_with(book, "/")
  choose(tab, "Back up or restore")
  restore(tab, json.encode(club_with_programme()).bytes)
  agree(tab)
  for target in ["Outings", "May 2, 2026", "Undo"] { tab.click(target) }
  expect tab.is_checked("Di") and not tab.is_checked("Bo")
  tab.click("Redo")
  expect tab.is_checked("Bo") and tab.is_enabled("Undo")
}
