import test_tabs { css, open_tab, role }
import ./browsing { count_of, matches, on_card, pick }

with test_tabs

test "a warning has a count only once it's on" {
  tab = open_tab("/warnings")
  expect tab.texts(css(".setting small")).all(note => note.is_empty())
  tab.click("Flag: Animal death")
  expect tab.texts(css(".setting small")).filter(note => not note.is_empty()) == ["In 4 series"]
}

test "a flag names only the theme that she asked about, and moves nothing" {
  tab = open_tab("/")
  before = matches(tab)
  tab.click("Warnings")
  tab.click("Flag: Death")
  expect tab.texts(css("[data-warning=death] small")) == ["In 9 series"]
  expect tab.texts(css("[data-warning=animal_death] small")) == ["Covered by Death"]
  tab.click("Find")
  expect matches(tab) == before and count_of(tab, "death") == "0"
  expect tab.texts(css(".warned")) == List.filled(9, "Death, somewhere in the run")
  tab.click("My Landlord Is a Cat")
  expect tab.is_visible("Death, somewhere in the run") and not tab.screen().contains("Animal")
}

test "hiding outlasts a reload and clearing the filters, and ends when she opts out" {
  tab = open_tab("/warnings")
  tab.click("Hide: Animal death")
  tab.visit("/")
  tab.click("Look for Comedy")
  tab.click("Clear filters")
  tab.click("4 left out, and why")
  expect on_card(tab, "cat-landlord", "dd")
    == ["Your warning for Animal death applies somewhere in the run"]

  tab.click("Warnings")
  tab.click("Off: Animal death")
  tab.click("Find")
  expect matches(tab).size == 24 and tab.count(css(".warned")) == 0
}

test "avoiding says that it doesn't look ahead, and a warning makes it do so" {
  tab = open_tab("/")
  pick(tab, "Avoiding", "Love triangle")
  expect matches(tab).size == 24
  tab.click("turn on a warning")
  pick(tab, "Any theme can be a warning", "Love triangle")
  expect tab.is_visible("In 3 series, hidden since you're avoiding Love triangle")
  tab.click("Find")
  expect matches(tab).size == 21
}

test "she's told if her warnings were lost with a damaged save" {
  tab = open_tab("/warnings")
  tab.store(:local, "reader", "nonsense")
  tab.reload()
  expect tab.has_text(css("main > .alert"), "your warnings are off")
}
