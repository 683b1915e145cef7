import test_tabs { BrowserTab, css, open_tab }
import ./page_helpers { add_member, save_club_name }

with test_tabs

test "an unknown address leads back to the club" {
  tab = open_tab("/nowhere")
  tab.click("Back to the club")
  expect tab.is_visible("Saturday Ridge Walkers")
}

// This is the example in README.md.
test "on a first visit, the best trip is recorded with someone going down early" {
  set_time_limit(120s)
  tab = open_tab("/")
  tab.click("Park Jeong-ho")
  expect tab.texts(css(".stats dd"))[1] == "97%"
  expect tab.texts(css(".gaps h3")) == ["Gwangdaechi – Jungjae 3.2 km"]

  tab.click("Trips")
  expect tab.texts(css(".trip:first-child :is(h2, .score strong, .effort div)"))[..4]
    == ["Yeongchwisan → Gwangdaechi", "Closes 5 gaps", "Whole day 14.1 km", "Climb 523 m"]
  tab.click(css(".trip:first-child a", text: "We walked this"))
  for name in ["Jung Byeong-cheol", "Park Jeong-ho"] { tab.click(name) }
  tab.type("Where Park Jeong-ho went down", "Went down at Jungjae")
  tab.click("Save the outing")
  expect tab.texts(css(".toast")).filter(toast => toast.contains("finished"))
    == ["Jung Byeong-cheol has finished the ridge! ×"]

  for target in ["Club", "Park Jeong-ho"] { tab.click(target) }
  expect tab.texts(css(".stats dd"))[1] == "97%"
  expect tab.texts(css(".gaps h3")) == ["Gwangdaechi – Jungjae 3.2 km"]
  tab.click("Undo")
  expect tab.is_visible("Undone: Saved the outing of Mar 1, 2027.")
}

const addresses: List<Text> = [
  "/", "/trips", "/members", "/members/2", "/members/6", "/outings", "/outings/new", "/outings/17",
  "/ridge", "/ridge?show=trails", "/programme", "/outings/planned/2027-03-01",
]

fn leave_the_sample(tab: BrowserTab) {
  tab.click("Start your own book")
  save_club_name(tab, "Night Owls")
}

fn add_road(tab: BrowserTab, junction: Str) {
  tab.click("Add a side trail")
  tab.type("Name", "Road")
  tab.type("Joins the ridge at", junction)
  tab.type("Length (km)", "0")
  tab.type("Climb (m)", "0")
  tab.click("Save")
}

test "a club goes from an empty book to its first finisher" {
  set_time_limit(120s)
  tab = open_tab("/")
  leave_the_sample(tab)
  tab.click("Add the waypoints")
  tab.click("Paste a list")
  tab.type("Name, km and height, one waypoint to a line", "West, 0, 100\nTop, 3, 600\nEast, 8, 200")
  tab.click("Save")
  tab.click("Club")
  expect tab.texts(css(".step.done a")) == ["Add the waypoints"]
  tab.click("Add the side trails")
  add_road(tab, "West (km 0.0)")
  add_road(tab, "East (km 8.0)")
  tab.click("Members")
  add_member(tab, "김영수")
  tab.click("Trips")
  expect tab.texts(css(".trip h2")) == ["East → West"]
  tab.click("We walked this")
  tab.click("Tick everyone")

  // The toasts from setting up are still showing, and mustn't be in the way.
  save_button = tab.bounding_box("Save the outing")
  expect tab.bounding_boxes(css(".toast")).all(toast => not toast.overlaps(save_button))
  tab.click("Save the outing")
  tab.click("Club")
  expect tab.texts(css(".finishers li")) == ["김영수 March 1, 2027"]
    and tab.count(css(".step")) == 0
}

test "every screen has something to say about an empty book" {
  set_time_limit(120s)
  tab = open_tab("/")
  leave_the_sample(tab)
  for address in addresses {
    tab.visit(address)
    expect tab.texts(css("main :is(h1, h2)")).size > 0
  }
}

test "every screen fits a phone" {
  set_time_limit(120s)
  tab = open_tab("/")
  tab.resize(360, 740)
  for address in addresses {
    tab.visit(address)
    expect not tab.overflows_horizontally(css("html"))
  }
}

test "random use breaks nothing" {
  set_time_limit(120s)
  open_tab("/").run_random_steps(60)
}
