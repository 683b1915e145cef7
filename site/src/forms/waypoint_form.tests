import test_tabs { BrowserTab, css }
import ../page_helpers { agree, decline, open_with, question, save_elsewhere }
import ../rules/book { Book }
import ../rules/book_helpers { today, walk }
import ../rules/club_ids { ann, bo, cy, gate, pine, saddle, temple }
import ../rules/hill_club { hill_club }
import ../rules/member { Member }
import ../rules/ridge { Trail }

with test_tabs

fn press_remove(tab: BrowserTab, waypoint: Str) {
  tab.click("Edit {waypoint}")
  tab.click("Remove")
}

test "removing an end of the ridge asks first, and says who would become a finisher" {
  tab = open_with(hill_club(), "/ridge")
  press_remove(tab, "Temple")
  expect question(tab)
    == "Remove Temple? This takes Saddle – Temple, 3.0 km, off the ridge. Ann would become a finisher."
  decline(tab)
  tab.click("Cancel")
  tab.click("Club")
  expect tab.texts(css(".walkers .share")).first() == "80% 1 gap" and tab.is_disabled("Undo")

  tab.click("Ridge")
  press_remove(tab, "Temple")
  agree(tab)
  tab.click("Club")
  expect tab.texts(css(".finishers li")) == ["Ann May 2, 2026"]
  tab.click("Undo")
  expect tab.texts(css(".walkers .share")).first() == "80% 1 gap" and tab.is_disabled("Undo")
}

test "nothing is asked about a waypoint in the middle, or a removal that's refused" {
  tab = open_with(hill_club(), "/ridge")
  press_remove(tab, "Summit")
  expect question(tab) is none and tab.is_visible("Removed Summit.")
  press_remove(tab, "Gate")
  expect question(tab) is none and tab.has_text(css("form .alert"), "A side trail joins the ridge")
}

test "the last stretch is asked about, but the only waypoint isn't" {
  var book = Book("Short Club")
  book.add_waypoint(Waypoint { name: "West", position: 0, height: 100 })
  book.add_waypoint(Waypoint { name: "East", position: 1250, height: 100 })
  tab = open_with(book, "/ridge")
  press_remove(tab, "West")
  expect question(tab)
    == "Remove West? This takes West – East, 1.25 km, off the ridge. Nobody would become a finisher."
  agree(tab)
  press_remove(tab, "East")
  expect question(tab) is none and tab.is_visible("Removed East.")
}

// What another tab may do, and who the finishers are if Temple is then removed.
table Meanwhile  | finishers: Str {
  rename_club    | "Ann"
  rename_ann     | "Di"
  catch_up       | "Ann Bo"
  finish_resting | "Ann Cy"
  remove_outing  | ""
  add_between    | ""
  add_beyond     | ""
  add_trail      | ""
}

fn hill_club_after(change: Meanwhile) -> Book {
  var book = hill_club()
  match change {
    :rename_club => book.rename("Dale Club")
    :rename_ann => book.correct_member(ann, Member { ..book.members[ann], name: "Di" })
    :catch_up => book.add_outing(walk(pine, saddle, [bo], day: 9), today)
    :finish_resting => {
      book.add_outing(walk(saddle, gate, [cy], day: 9), today)
      book.correct_member(cy, Member { ..book.members[cy], is_resting: true })
    }
    :remove_outing => book.remove_outing(book.outings.keys()[0])
    :add_between => book.add_waypoint(Waypoint { name: "Rock", position: 13_000, height: 700 })
    :add_beyond => book.add_waypoint(Waypoint { name: "Ford", position: 16_000, height: 300 })
    :add_trail => book.add_trail(Trail { name: "Steps", junction: temple, length: 0, climb: 0 })
  }

  book
}

// Agrees to each question, and returns the members that the last one named.
fn agree_to_all(tab: BrowserTab) -> Text {
  var last = ""
  for _ in 0..2 {
    last = question(tab) else break
    agree(tab)
  }

  expect question(tab) is none
  ["Ann", "Bo", "Cy", "Di"].filter(name => last.contains(name)).join(" ")
}

fn finishers(tab: BrowserTab) -> Text {
  tab.visit("/")
  tab.texts(css(".finishers a")).join(" ")
}

test "a removal's finishers have all been agreed to, whatever another tab does" {
  set_time_limit(120s)
  (change, is_heard, is_asking) = (each(Meanwhile.all), each(true, false), each(true, false))
  tab = open_with(hill_club(), "/ridge")
  tab.click("Edit Temple")
  if is_asking { tab.click("Remove") }
  save_elsewhere(tab, hill_club_after(change), is_heard)
  if not is_asking { tab.click("Remove") }

  // If Temple is no longer an end, or can't be removed, the open question is the last.
  is_last_question = is_asking and change is :add_beyond | :add_trail
  expect agree_to_all(tab) == (if is_last_question { "Ann" } else { change.finishers })
  expect tab.is_visible("Removed Temple.") == (change != :add_trail)
  expect finishers(tab) == change.finishers
}

test "a tab that slept while a waypoint became an end still asks about it" {
  tab = open_with(hill_club_after(:add_beyond), "/ridge")
  save_elsewhere(tab, hill_club(), is_heard: false)
  press_remove(tab, "Temple")
  expect agree_to_all(tab) == "Ann" and finishers(tab) == "Ann"
}
