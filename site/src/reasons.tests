import test_tabs { css, open_blank_tab, open_tab }
import ./browsing { on_card, pick, read_to }

with test_tabs

test "a card says which tag met each wish, and a near miss says what it lacks so far" {
  tab = open_tab("/")
  pick(tab, "Looking for", "Supernatural")
  pick(tab, "Looking for", "Mystery")
  expect on_card(tab, "apartment-404", ".tag.seek") == ["Ghosts", "Mystery"]
  expect on_card(tab, "apartment-404", ".reasons li")
    == ["Supernatural: Ghosts, from episode 2", "Mystery, from episode 2"]
  expect tab.is_visible("9 with some of what you're looking for")
  expect tab.count(css("#near-misses h3")) == 9 and tab.is_visible("14 left out, and why")

  // The first of these turns into a mystery later, and the second never does.
  for id in ["midnight-pojangmacha", "ninth-tail"] {
    expect on_card(tab, id, ".reasons .muted") == ["No Mystery as of episode 3"]
  }
}

test "each series that's left out has its reason" {
  tab = open_tab("/")
  tab.click("Avoid Violence")
  tab.click("Look for Comedy")
  tab.type("Free episodes left", "6")
  tab.click("15 left out, and why")
  expect on_card(tab, "hanyang-dead", "dd") == ["You're avoiding Violence: Gore, from episode 2"]
  expect on_card(tab, "glass-heiress", "dd") == ["Only 5 free episodes left"]
  expect on_card(tab, "contract-spring", "dd") == ["No Comedy as of episode 3"]
}

test "a series on her shelf is left out if it's finished, dropped or short of free episodes" {
  tab = open_blank_tab()
  read_to(tab, "royal-taster", 11)
  read_to(tab, "ninth-tail", 15)
  read_to(tab, "winter-letters", 36)
  read_to(tab, "encore", 5)
  tab.click("Dropped it")
  tab.click("Find")
  tab.type("Free episodes left", "2")
  expect tab.is_visible("20 series for you")
  tab.click("4 left out, and why")
  expect on_card(tab, "royal-taster", "dd") == ["Only 1 free episode left"]
  expect on_card(tab, "ninth-tail", "dd") == ["No free episodes left"]
  expect on_card(tab, "winter-letters", "dd") == ["You've read it all"]
  expect on_card(tab, "encore", "dd") == ["You dropped it"]
}
