import test_tabs { css }
import ../page_helpers { open_with }
import ../rules/small_club { club_with_gaps }

with test_tabs

test "each member's bar has their gaps, where they are on the ridge" {
  tab = open_with(club_with_gaps(), "/")
  expect tab.texts(css("hgroup p")) == ["Gate – Temple · 20.0 km · 4 outings"]
  expect tab.texts(css(".walkers .name")) == ["Ann", "Bo"]
  expect tab.texts(css(".walkers .share")) == ["70% 2 gaps", "15% 2 gaps"]

  bos_last_gap = css(".walkers li:last-child .gap:last-child")
  expect tab.attribute(bos_last_gap, "data-tip") == "Summit – Temple, 13.0 km"
  expect tab.attribute(bos_last_gap, "style") == "left: 35%; width: 65%;"
}

test "the profile shows the gaps of the member under the pointer" {
  tab = open_with(club_with_gaps(), "/")
  expect tab.count(css("polyline.missing")) == 0
  tab.hover(css(".walkers li:first-child"))
  expect tab.attribute(css("polyline.missing:last-child"), "points") == "60.00,53.33 75.00,26.67"
}
