import test_tabs { BrowserTab, css, in_row, role }
import ../page_helpers { open_with }
import ../rules/hill_club { club_with_programme, hill_club }

with test_tabs

// A test's tab declines the browser's questions, until it's told to allow them.
const question = "Discard what you've entered?"

const list_field = "Name, km and height, one waypoint to a line"

test "Escape and Back ask before they throw away a typed list" {
  tab = open_with(hill_club(), "/")
  tab.click("Ridge")
  tab.click("Paste a list")
  tab.press("escape")
  expect tab.count(css("dialog")) == 0 and tab.browser_messages() == []

  tab.click("Paste a list")
  tab.type(list_field, "Spring, 5, 1000\nCairn, 7, 1200")
  tab.press("escape")
  expect tab.browser_messages() == [question]
  tab.back()
  expect tab.browser_messages() == [question, question]
  expect tab.value(list_field) == "Spring, 5, 1000\nCairn, 7, 1200" and tab.address() == "/ridge"
}

// The clicks that open each small form from the Outings screen.
const forms: List<List<Text>> = [
  ["Members", "Add a member"],
  ["Members", "Cy", "Edit"],
  ["Ridge", "Add a waypoint"],
  ["Ridge", "Edit Summit"],
  ["Ridge", "Paste a list"],
  ["Ridge", role(:tab, "Side trails"), "Add a side trail"],
  ["Ridge", role(:tab, "Side trails"), "Edit Pine path"],
  ["Trips", "Book", "Rename the club"],
  ["Trips", "Book", "Start a new book"],
]

// And those that start with a date.
const programme_forms: List<List<Text>> = [
  ["Programme", "Add a day"],
  ["Programme", "Edit April 10, 2027"],
  ["Programme", "Postpone April 10, 2027"],
  ["Programme", "Fill dates"],
  ["Trips", in_row("Pine → Saddle", "Plan this")],
]

fn open_form(clicks: [Text]) -> BrowserTab {
  tab = open_with(club_with_programme(), "/outings")
  for target in clicks { tab.click(target) }
  tab
}

// Every field that they have, with something to enter. A checkbox has none, and some aren't valid.
const entries: List<(Text, Text?)> = [
  ("Name", "Di"),
  ("The club's name", "Dale Club"),
  (list_field, "Spring"),
  ("Longest day (km)", "9"),
  ("Most climb (m)", ""),
  ("Resting, so don't plan trips for them", none),
  ("Along the ridge (km)", "five"),
  ("Height (m)", "99999"),
  ("Joins the ridge at", "Summit (km 7.0)"),
  ("Length (km)", "2"),
  ("Climb (m)", "-1"),
  ("Closed, so don't plan trips on it", none),
  ("Date", "2027-06-05"),
  ("Way up", "Gate road (at Gate)"),
  ("Way down", "Gate road (at Gate)"),
  ("Who'll be away", "Bo"),
  ("New date", "2027-06-05"),
  ("First date", "2027-06-05"),
  ("Weeks apart", "9"),
  ("Number of dates", "2"),
]

fn leave(tab: BrowserTab, is_by_back: Bool) {
  if is_by_back { tab.back() } else { tab.press("escape") }
}

test "no entry in any small form is lost to Escape or Back, unless that's agreed to" {
  set_time_limit(120s)
  clicks = each(forms + programme_forms)
  tab = open_form(clicks)
  fields = entries.filter(
    ((label, _)) => tab.count(role(:field, label)) + tab.count(role(:checkbox, label)) > 0
  )
  expect fields.size == tab.count(css("dialog :is(input, select, textarea)"))

  (label, text) = each(fields)
  field = role(if text is none { :checkbox } else { :field }, label)
  if text is some(typed) { tab.type(field, typed) } else { tab.click(field) }

  // The first Escape only shuts a list of suggestions.
  if tab.count(css("[role=listbox]")) > 0 { tab.press("escape") }
  (address, entered) = (tab.address(), tab.value(field))
  for is_by_back in [false, true] {
    leave(tab, is_by_back)
    expect tab.address() == address and tab.value(field) == entered
    if text is none { expect tab.is_checked(field) }
  }

  expect tab.browser_messages() == [question, question]
}

test "agreeing closes the form and saves nothing, and Back then goes back" {
  set_time_limit(120s)
  is_by_back = each(true, false)
  tab = open_form(each(forms))
  address = tab.address()
  tab.type(css("dialog form > label:first-child > *"), "Dale")
  tab.set_allowed(:dialogs, true)
  leave(tab, is_by_back)
  expect tab.browser_messages() == [question]
  expect tab.count(css("dialog")) == 0 and tab.is_disabled("Undo")
  expect (tab.address() != address) == is_by_back
}

test "nothing is asked once the entries are again as they opened" {
  tab = open_form(["Ridge", "Edit Summit"])
  tab.type("Name", "Top")
  tab.type("Name", "Summit")
  leave(tab, is_by_back: each(true, false))
  expect tab.count(css("dialog")) == 0 and tab.browser_messages() == []
}

test "entries that Save has refused are still asked about" {
  tab = open_form(["Ridge", "Edit Summit"])
  tab.type("Along the ridge (km)", "13")
  tab.click("Save")
  leave(tab, is_by_back: each(true, false))
  expect tab.browser_messages() == [question]
}

test "Cancel, Save and Remove don't ask" {
  tab = open_form(["Members", "Cy", "Edit"])
  tab.type("Name", "Di")
  tab.click(each("Cancel", "Save", "Remove"))
  expect tab.count(css("dialog")) == 0 and tab.browser_messages() == []
}

test "pressing Escape or Back again and again loses nothing" {
  set_time_limit(120s)
  tab = open_form(["Ridge", "Paste a list"])
  tab.type(list_field, "Spring")
  for _ in 0..3 { leave(tab, is_by_back: each(true, false)) }
  expect tab.browser_messages().size == 3 and tab.is_visible(list_field)
  expect tab.value(list_field) == "Spring" and tab.address() == "/ridge"
  tab.set_allowed(:dialogs, true)
  tab.back()
  expect tab.address() == "/outings"
}

test "a name of just spaces is refused, and the form stays open" {
  opener = each("Edit Summit", "Edit Pine path", "Rename the club")
  tab = open_form(forms.first_where(clicks => clicks.has(opener)) else panic("it's in the list"))
  tab.type(css("dialog form > label:first-child > *"), "  ")
  tab.click("Save")
  expect tab.texts(css("dialog form .alert")) == ["The name can't be blank."]
}
