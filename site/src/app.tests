import test_tabs { open_tab }

with test_tabs

test "a wrong address leads back to the finder" {
  tab = open_tab("/nowhere")
  tab.click("Find a comic")
  expect tab.is_visible("24 series for you")
}
