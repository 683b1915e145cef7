import test_tabs { BrowserTab, css }
import ../page_helpers { open_with, save_elsewhere }
import ../rules/book { Book }
import ../rules/hill_club { hill_club }

with test_tabs

// Returns what the form then says is wrong.
fn save_list(tab: BrowserTab, text: Str) -> List<Text> {
  tab.type("Name, km and height, one waypoint to a line", text)
  tab.click("Save")
  tab.texts(css("form .alert"))
}

test "a list is refused by the line whose distance is taken, in the book or by an earlier line" {
  tab = open_with(hill_club(), "/ridge")
  tab.click("Paste a list")
  for line in ["Cairn, 7, 1200", "Cairn, 5, 1200"] {
    expect save_list(tab, "Spring, 5, 1000\n{line}")
      == ["Line 2 is at a distance where there's already a waypoint: “{line}”"]
  }

  tab.click("Cancel")
  expect tab.count(css("tbody tr")) == 5
}

test "a list goes in unless a distance is taken, and then the first such line is named" {
  set_time_limit(120s)

  // The tab hasn't heard of the book's five waypoints, one of which is at km 7.
  tab = open_with(Book("Hill Club"), "/ridge")
  save_elsewhere(tab, hill_club(), is_heard: false)

  // Line 2 is blank.
  var lines: List<Text> = ["", "", "", ""], taken: List<Int> = [7], clashes = List<Text>()
  for number in [1, 3, 4] {
    km = each(5, 6, 7, 8)
    line = "Cairn {number}, {km}, 900"
    lines[number - 1] = line
    if taken.has(km) {
      clashes.push("Line {number} is at a distance where there's already a waypoint: “{line}”")
    }

    taken.push(km)
  }

  tab.click("Paste a list")
  expect save_list(tab, lines.join("\n")) == clashes.first_items(1)
  expect tab.count(css("tbody tr")) == (if clashes.is_empty() { 8 } else { 5 })
}
