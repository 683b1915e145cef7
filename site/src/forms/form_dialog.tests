import test_tabs { BrowserTab, css }
import ../page_helpers { agree, decline, open_with, question }
import ../rules/hill_club { hill_club }

with test_tabs

const list_field = "Name, km and height, one waypoint to a line"

test "Escape and Back ask before they throw away a typed list" {
  tab = open_with(hill_club(), "/")
  tab.click("Ridge")
  tab.click("Paste a list")
  tab.press("escape")
  expect tab.count(css("dialog")) == 0

  tab.click("Paste a list")
  tab.type(list_field, "Spring, 5, 1000\nCairn, 7, 1200")
  tab.press("escape")
  expect question(tab) == "Discard what you've entered?"
  decline(tab)
  tab.back()
  expect question(tab) == "Discard what you've entered?"
  decline(tab)
  expect tab.value(list_field) == "Spring, 5, 1000\nCairn, 7, 1200" and tab.address() == "/ridge"
}
