import test_tabs { css, open_tab }

with test_tabs

test "a card opens its series, whose timeline stops at the opening" {
  tab = open_tab("/")
  tab.click("Last Train on Line 2")
  expect tab.texts(css("dd")) == ["60", "0", "10"]
  expect tab.texts(css(".timeline b")) == ["Time loop", "Mystery", "Survival"]
  expect tab.texts(css(".timeline small")) == ["Science fiction", "Suspense", "Adventure"]
  expect tab.texts(css(".timeline .from")) == ["ep. 1", "ep. 1", "ep. 3"]
  expect tab.is_visible("Episodes 4–60 are sealed")
}

test "a series that isn't in the catalog isn't found" {
  expect open_tab("/series/nothing").is_visible("There's no such page")
}

test "similar series go by what she knows, and leave out what she's avoiding" {
  tab = open_tab("/series/apartment-404")
  expect tab.texts(css("#similar h3"))
    == ["Midnight Pojangmacha", "Dokkaebi Realty", "The Ninth Tail"]
  tab.click("Find")
  tab.click("Avoid Comedy")
  tab.back()
  expect tab.texts(css("#similar h3"))
    == ["Midnight Pojangmacha", "The King's Taster", "Last Train on Line 2"]
}

test "an episode that's typed but not saved doesn't follow her to the next series" {
  tab = open_tab("/series/apartment-404")
  tab.type("Last episode read", "15")
  tab.click("Dokkaebi Realty")
  expect tab.value("Last episode read") == "0"
}
