import test_tabs { BrowserTab, css }
import ../page_helpers { agree, decline, open_with, question }
import ../rules/hill_club { hill_club }

with test_tabs

fn press_remove(tab: BrowserTab, waypoint: Str) {
  tab.click("Edit {waypoint}")
  tab.click("Remove")
}

test "removing an end of the ridge asks first, and says who would become a finisher" {
  tab = open_with(hill_club(), "/ridge")
  press_remove(tab, "Temple")
  expect question(tab)
    == "Remove Temple? This takes Saddle – Temple, 3.0 km, off the ridge. Ann would become a finisher."
  decline(tab)
  tab.click("Cancel")
  tab.click("Club")
  expect tab.texts(css(".walkers .share")).first() == "80% 1 gap" and tab.is_disabled("Undo")

  tab.click("Ridge")
  press_remove(tab, "Temple")
  agree(tab)
  tab.click("Club")
  expect tab.texts(css(".finishers li")) == ["Ann May 2, 2026"]
  tab.click("Undo")
  expect tab.texts(css(".walkers .share")).first() == "80% 1 gap" and tab.is_disabled("Undo")
}

test "nothing is asked about a waypoint in the middle, or a removal that's refused" {
  tab = open_with(hill_club(), "/ridge")
  press_remove(tab, "Summit")
  expect question(tab) is none and tab.is_visible("Removed Summit.")
  press_remove(tab, "Gate")
  expect question(tab) is none and tab.has_text(css("form .alert"), "A side trail joins the ridge")
}
