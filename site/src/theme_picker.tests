import test_tabs { css, open_tab }

with test_tabs

const field = "Any theme can be a warning"

test "naming a warning that's on already doesn't opt her into a narrower one" {
  set_time_limit(120s)
  tab = open_tab("/warnings")
  tab.click("Flag: Death")
  tab.type(field, "death")
  tab.press("enter")
  expect tab.texts(css("[data-warning=death_of_a_lead] small")) == ["Covered by Death"]
}

test "a theme that she has chosen isn't said not to exist" {
  set_time_limit(120s)
  tab = open_tab("/warnings")
  tab.click("Hide: Gore")
  tab.type(field, "goree")
  expect tab.screen().contains("No theme has that name.")
  tab.type(field, "gore")
  expect not tab.screen().contains("No theme has that name.")
}
