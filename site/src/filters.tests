import test_tabs { BrowserTab, css, open_blank_tab, open_tab }
import ./browsing { clear_filter, count_of, matches, on_card, pick, watch_for }

with test_tabs

test "each theme that's sought narrows the matches, and the counts follow" {
  tab = open_tab("/")
  expect count_of(tab, "fantasy") == "10" and count_of(tab, "death") == "2"
  pick(tab, "Looking for", "Food")
  expect tab.is_visible("5 series for you") and count_of(tab, "fantasy") == "2"
  tab.click("Look for Fantasy")
  expect matches(tab) == ["Midnight Pojangmacha", "Tower Delivery"]
  tab.click("Remove: Food")
  expect tab.is_visible("10 series for you")
}

test "avoiding a broad theme strikes out the narrower ones, and drops their series" {
  tab = open_tab("/")
  tab.click("Avoid Fantasy")
  tab.click(css(".name", text: "Fantasy"))
  expect tab.texts(css(".name.avoided")) == ["Fantasy", "Second life", "Supernatural", "Dungeons"]
  expect matches(tab).size == 14 and not matches(tab).has("The Ninth Tail")
}

test "avoiding a twist that she hasn't reached changes no list and no count" {
  tab = open_tab("/")
  before = (matches(tab), tab.texts(css(".count")))
  pick(tab, "Avoiding", "Betrayal")
  tab.click("Avoid Abuse")
  expect tab.count(css(".picker-avoid .chip")) == 2
  expect (matches(tab), tab.texts(css(".count"))) == before
}

test "a theme is sought or avoided but never both, and a second press lets it go" {
  tab = open_tab("/")
  tab.click("Look for Fantasy")
  pick(tab, "Avoiding", "Fantasy")
  expect tab.count(css(".picker-seek .chip")) == 0 and matches(tab).size == 14
  tab.click("Avoid Fantasy")
  expect matches(tab).size == 24
}

test "the filters say how far avoiding reaches, until she looks for that very theme" {
  so_far = "Avoiding covers only the episodes that you can know about."
  checked = "Whole runs are checked for Death and Abuse."
  tab = open_tab("/")
  pick(tab, "Avoiding", "Horror")
  expect tab.is_visible("22 series for you")
  expect tab.texts(css(".reach")) == ["{so_far} To check whole runs, turn on a warning."]
  tab.click("Warnings")
  tab.click("Flag: Death")
  tab.click("Flag: Abuse")
  tab.click("Find")
  expect tab.texts(css(".reach")) == ["{so_far} {checked}"]
  pick(tab, "Looking for", "Horror")
  expect tab.count(css(".picker-avoid .chip")) == 0 and tab.texts(css(".reach")) == [checked]
  expect matches(tab) == ["Apartment 404", "The Dead of Hanyang"]
}

test "seeking something beneath an avoided theme is explained" {
  tab = open_tab("/")
  pick(tab, "Looking for", "Ghosts")
  tab.click("Avoid Fantasy")
  expect matches(tab).is_empty()
  expect tab.is_visible(
    "Nothing can match, because Ghosts comes under Fantasy, which you're avoiding."
  )
}

test "the filters last through a reload, until they're cleared" {
  tab = open_tab("/")
  tab.type("Free episodes left", "40")
  tab.click("Look for Fantasy")
  tab.reload()
  expect matches(tab) == ["Rank F Janitor", "Tower Delivery"] and tab.is_visible("40+")
  tab.type("Search", "tower")
  tab.click("Clear filters")
  expect matches(tab).size == 24 and tab.is_visible("Any")
}

test "Backspace in an empty filter removes its last theme" {
  set_time_limit(120s)
  tab = open_tab("/")
  pick(tab, "Looking for", "Food")
  pick(tab, "Looking for", "Comedy")
  tab.press_in("Looking for", "backspace")
  expect tab.is_visible("Remove: Food") and not tab.is_visible("Remove: Comedy")
}

fn field_heights(tab: BrowserTab) -> List<F64> {
  [340, 390, 560, 832, 992, 1280].map(width => {
    tab.resize(width, 800)
    tab.bounding_box(css(".picker-seek .multi-select")).height
  })
}

test "a field with one chip has one line, even for the longest name" {
  set_time_limit(120s)
  tab = open_tab("/?search=hanyang")
  empty = field_heights(tab)
  pick(tab, "Looking for", each("Comedy", "Enemies to lovers"))
  for i, height in field_heights(tab) { expect (height - empty[i]).abs() < 4.0 }
}

test "asking for clear free episodes leaves out six series, until the filters are cleared" {
  set_time_limit(120s)
  families: List<Str> = ["Violence", "Death", "Abuse", "Illness"]
  tab = open_blank_tab()
  watch_for(tab, families)
  tab.click("Find")
  expect matches(tab).size == 24 and count_of(tab, "comedy") == "9"
  tab.click(clear_filter)
  expect matches(tab).size == 18 and count_of(tab, "comedy") == "7"
  tab.reload()
  expect matches(tab).size == 18 and tab.is_checked(clear_filter)
  tab.click("6 left out, and why")
  reasons = [
    ("rank-f-janitor", "Violence"), ("hanyang-dead", "Violence"), ("midnight-pojangmacha", "Death"),
    ("encore", "Abuse"), ("ten-ring", "Abuse"), ("cat-landlord", "Death"),
  ]
  for (id, theme) in reasons {
    expect on_card(tab, id, "dd") == ["Your heads-up for {theme} applies to the free episodes"]
  }

  tab.click("Haenyeo Summer")
  expect tab.texts(css("#similar h3")) == ["The King's Taster", "Kimchi in Orbit", "Tower Delivery"]
  tab.click("Find")
  tab.click("Clear filters")
  expect matches(tab).size == 24 and not tab.is_checked(clear_filter)
  tab.click("Warnings")
  for theme in families { expect tab.is_checked("Heads-up: {theme}") }
}

test "hiding comes before the filter for clear free episodes, which goes with her last heads-up" {
  set_time_limit(120s)
  warnings = open_blank_tab()
  watch_for(warnings, ["Death"])
  tab = open_tab("/")
  tab.click(clear_filter)
  expect matches(tab).size == 21
  warnings.click("Hide: Death")
  expect warnings.is_checked("Heads-up: Death") and matches(tab).size == 14
  tab.click("10 left out, and why")
  expect on_card(tab, "cat-landlord", "dd")
    == ["Your warning for Death applies somewhere in the run"]
  tab.click(css("#left-out a", text: "Plum Blossom Blade"))
  expect tab.texts(css(".about .warned")) == ["No Death through episode 35, but it comes later"]

  tab.click("Find")
  warnings.click(each("Off: Death", "Heads-up: Death"))
  warnings.click("Flag: Death")
  expect not warnings.is_checked("Heads-up: Death") and not tab.is_visible(clear_filter)
  warnings.click("Heads-up: Death")
  expect not tab.is_checked(clear_filter) and matches(tab).size == 24
}
