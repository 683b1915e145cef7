import test_tabs { BrowserTab, css }
import ../page_helpers { open_with }
import ../rules/hill_club { hill_club }

with test_tabs

// Returns what the form then says is wrong.
fn save_list(tab: BrowserTab, text: Str) -> List<Text> {
  tab.type("Name, km and height, one waypoint to a line", text)
  tab.click("Save")
  tab.texts(css("form .alert"))
}

test "a list is refused by the line whose distance is taken, in the book or by an earlier line" {
  tab = open_with(hill_club(), "/ridge")
  tab.click("Paste a list")
  for line in ["Cairn, 7, 1200", "Cairn, 5, 1200"] {
    expect save_list(tab, "Spring, 5, 1000\n{line}")
      == ["Line 2 is at a distance where there's already a waypoint: “{line}”"]
  }

  tab.click("Cancel")
  expect tab.count(css("tbody tr")) == 5
}
