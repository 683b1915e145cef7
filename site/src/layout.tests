import json
import test_tabs { BrowserTab, css }
import ./page_helpers { add_member, open_with, store_text, stored_text }
import ./rules/book { Book }
import ./rules/book_helpers { in_2027, plan, season, set_seasons, today, walk }
import ./rules/club_ids { ann, bo, cy, gate_road, pine_path, saddle, saddle_path, temple }
import ./rules/hill_club { hill_club }
import ./rules/member { Member }
import ./rules/planned_day { PlannedDay }
import ./rules/small_club { club_with_gaps }

with test_tabs

// Three toasts are the most that show at once.
fn open_with_three_toasts(width: Int, height: Int) -> BrowserTab {
  tab = open_with(club_with_gaps(), "/members")
  tab.resize(width, height)
  add_member(tab, "Cy")
  tab.click("Undo")
  tab.click("Redo")
  tab
}

// The focus scrolls the button into view, where a toast could be in its way.
fn is_clear_of_toasts(tab: BrowserTab, button: Str) -> Bool {
  tab.focus(button)
  toasts = tab.bounding_boxes(css(".toast"))
  toasts.size == 3 and toasts.all(toast => not toast.overlaps(tab.bounding_box(button)))
}

test "toasts keep off the forms' buttons and Undo, from a small phone to a wide screen" {
  set_time_limit(120s)
  (width, height) = each((360, 640), (390, 800), (844, 390), (768, 1024), (1280, 720))
  tab = open_with_three_toasts(width, height)
  tab.click("Add a member")
  expect is_clear_of_toasts(tab, "Save") and is_clear_of_toasts(tab, "Cancel")
  tab.click("Cancel")

  tab.click("Outings")
  tab.click("Record an outing")
  tab.scroll_by(css("h1"), 0.0, 5000.0)
  expect is_clear_of_toasts(tab, "Save the outing")
  expect is_clear_of_toasts(tab, "Cancel") and is_clear_of_toasts(tab, "Undo")
}

const long_word = "Wolfeschlegelsteinhausenbergerdorffsenio"

test "a name with a 40-letter word shows whole on a phone's Trips and outing form" {
  set_time_limit(120s)
  var book = hill_club()
  book.correct_member(cy, Member { ..book.members[cy], name: long_word })
  tab = open_with(book, "/")
  tab.resize(360, 740)
  for (address, holder) in [
    ("/trips", ".gains li"), ("/trips?who=3", ".chip"), ("/outings/new", "form li"),
  ] {
    tab.visit(address)
    expect tab.has_text(css(holder), long_word) and not tab.overflows_horizontally(css("html"))
    expect not tab.overflows_horizontally(css("{holder}, {holder} > *"))
  }
}

// Ann is a finisher, one trip is too hard for Bo, Cy is away on one planned day, another is shut,
// and every name starts with the long word.
fn club_with_long_names() -> Book {
  var book = hill_club()
  book.rename(long_word)
  book.add_outing(walk(saddle, temple, [ann]), today)
  book.correct_member(bo, Member { ..book.members[bo], longest_day: 7000 })
  book.add_day(PlannedDay { ..plan(today, pine_path, saddle_path), away: [cy] }, today)
  book.add_day(plan(in_2027(9, 29), pine_path, gate_road), today)
  set_seasons(edit book, gate_road, [season((9, 20), (12, 31)), season((2, 1), (2, 29))])
  json.try_decode<Book>(json.encode(book).replace(`"name":"`, `"name":"` + "{long_word} "))
    else panic("only its names have changed")
}

test "every screen fits a phone, whichever names have a long word" {
  set_time_limit(120s)
  tab = open_with(club_with_long_names(), "/")
  tab.resize(360, 740)
  var too_wide = List<Text>()
  for address in [
    "/", "/trips", "/trips?who=2,3", "/members", "/members/1", "/members/3", "/outings",
    "/outings/4", "/outings/new?up=7&down=8", "/ridge", "/ridge?show=trails", "/programme",
    "/outings/planned/2027-03-01",
  ] {
    tab.visit(address)
    if tab.overflows_horizontally(css("html")) { too_wide.push(address) }
    tab.click(css("nav a", text: "Programme"))
    expect tab.address() == "/programme"
  }

  expect too_wide == []
  store_text(tab, stored_text(tab).replace(" Bo", " Ann"))
  expect tab.has_text(css(".notice"), long_word) and not tab.overflows_horizontally(css("html"))
}

test "every screen's link is in sight, from a phone to a wide screen" {
  set_time_limit(120s)
  tab = open_with(hill_club(), "/programme")
  for width in [360, 600, 768, 769, 844, 1024, 1151, 1152] {
    tab.resize(width, 740)
    links = tab.bounding_boxes(css("nav a"))
    expect links.size == 6
      and links.all(link => link.x >= 0.0 and link.x + link.width <= F64(width))
    expect not tab.overflows_horizontally(css("html, nav, nav a"))
  }
}

test "the forms for days, fills and seasons fit a phone, whichever names have a long word" {
  set_time_limit(120s)
  tab = open_with(club_with_long_names(), "/")
  tab.resize(360, 740)
  for (address, opener) in [
    ("/programme", "Add a day"),
    ("/programme", "Edit March 1, 2027"),
    ("/programme", "Postpone September 29, 2027"),
    ("/programme", "Fill dates"),
    ("/trips", css(".trip:first-child button", text: "Plan this")),
    ("/ridge?show=trails", "Edit {long_word} Gate road"),
  ] {
    tab.visit(address)
    tab.click(opener)
    form = tab.bounding_box(css("dialog"))
    expect form.x >= 0.0 and form.x + form.width <= 360.0
    expect not tab.overflows_horizontally(css("html, dialog, dialog form"))
  }
}

test "a postponement's refusal fits a phone, though it names a trail with a long word" {
  set_time_limit(120s)
  tab = open_with(club_with_long_names(), "/programme")
  tab.resize(360, 740)
  tab.click("Postpone March 1, 2027")
  tab.type("New date", "2027-03-08")
  tab.click("Save")
  expect tab.has_text(css("form .alert"), "October 6, 2027, when {long_word} Gate road is shut.")
  expect not tab.overflows_horizontally(css("html, dialog, dialog form, form .alert"))
}
