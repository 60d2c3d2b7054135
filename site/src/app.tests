import test_tabs { open_tab }

with test_tabs

test "an unknown address leads back to today" {
  tab = open_tab("/pantry")
  tab.click("Go back to today")
  expect tab.address() == "/"
}
