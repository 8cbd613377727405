import test_tabs { css, open_tab }

with test_tabs

test "a card opens its series, whose timeline stops at the opening" {
  tab = open_tab("/")
  tab.click("Last Train on Line 2")
  expect tab.texts(css("dd")) == ["60", "0", "10"]
  expect tab.texts(css(".timeline b")) == ["Time loop", "Mystery", "Survival"]
  expect tab.texts(css(".timeline small")) == ["Science fiction", "Suspense", "Adventure"]
  expect tab.texts(css(".timeline .from")) == ["ep. 1", "ep. 1", "ep. 3"]
  expect tab.is_visible("Episodes 4–60 are sealed")
}

test "a series that isn't in the catalog isn't found" {
  expect open_tab("/series/nothing").is_visible("There's no such page")
}
