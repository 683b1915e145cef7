import test_tabs { css }
import ../page_helpers { open_with }
import ../rules/book_helpers { today, walk }
import ../rules/club_ids { ann, bo, gate, summit, temple }
import ../rules/member { Member }
import ../rules/small_club { club_with_gaps }

with test_tabs

test "each member's bar has their gaps, where they are on the ridge" {
  tab = open_with(club_with_gaps(), "/")
  expect tab.texts(css("hgroup p")) == ["Gate – Temple · 20.0 km · 4 outings"]
  expect tab.texts(css(".walkers .name")) == ["Ann", "Bo"]
  expect tab.texts(css(".walkers .share")) == ["70% 2 gaps", "15% 2 gaps"]

  bos_last_gap = css(".walkers li:last-child .gap:last-child")
  expect tab.attribute(bos_last_gap, "data-tip") == "Summit – Temple, 13.0 km"
  expect tab.attribute(bos_last_gap, "style") == "left: 35%; width: 65%;"
}

test "the profile shows the gaps of the member under the pointer" {
  tab = open_with(club_with_gaps(), "/")
  expect tab.count(css("polyline.missing")) == 0
  tab.hover(css(".walkers li:first-child"))
  expect tab.attribute(css("polyline.missing:last-child"), "points") == "60.00,53.33 75.00,26.67"
}

test "the best trips that don't overlap are offered, and the chosen one is marked on the chart" {
  tab = open_with(club_with_gaps(), "/")
  expect tab.texts(css(".pick")) == [
    "Closes 2 gaps Pine → Temple 19.0 km, 1,100 m of climb",
    "Closes 1 gap Pine → Gate 6.0 km, 300 m of climb",
  ]
  expect tab.attribute(css(".band"), "style") == "left: 20%; width: 80%;"

  // It's too hard for Bo, so only Ann's gaps are filled in.
  expect tab.count(css(".walkers li:first-child .marked")) == 2 and tab.count(css(".marked")) == 2
  tab.click(css(".pick:last-child"))
  expect tab.attribute(css(".band"), "style") == "left: 0%; width: 20%;"
  expect tab.attribute(css(".walkers li:last-child .marked"), "style") == "left: 0%; width: 20%;"
}

test "finishers are named in the order that they finished, and nobody else is" {
  var book = club_with_gaps()
  book.add_outing(walk(gate, temple, [bo], day: 5), today)
  expect open_with(book, "/").texts(css(".finishers li")) == ["Bo May 5, 2026"]
  book.add_outing(walk(gate, temple, [ann], day: 8), today)
  expect open_with(book, "/").texts(css(".finishers li")) == ["Bo May 5, 2026", "Ann May 8, 2026"]
}

test "the member with the least left to walk is at the top, and a resting one isn't planned for" {
  var book = club_with_gaps()
  book.add_outing(walk(summit, temple, [bo]), today)
  book.add_member(Member { name: "Al", longest_day: 30_000, hardest_climb: 2000, is_resting: true })
  tab = open_with(book, "/")
  expect tab.texts(css(".walkers .name")) == ["Bo", "Ann", "Al"]
  expect tab.count(css(".walkers li:last-child .marked")) == 0
  expect tab.texts(css(".pick span")) == ["Pine → Temple", "Pine → Gate"]
}
