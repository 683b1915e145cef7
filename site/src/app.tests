import test_tabs { open_tab }

with test_tabs

test "an unknown address leads back to the club" {
  tab = open_tab("/nowhere")
  tab.click("Back to the club")
  expect tab.is_visible("Saturday Ridge Walkers")
}
