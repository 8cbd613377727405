import test_tabs { BrowserTab, css, open_tab }
import ./browsing { count_of, matches, pick }

with test_tabs

test "each theme that's sought narrows the matches, and the counts follow" {
  tab = open_tab("/")
  expect count_of(tab, "fantasy") == "10" and count_of(tab, "death") == "0"
  pick(tab, "Looking for", "Food")
  expect tab.is_visible("5 series for you") and count_of(tab, "fantasy") == "2"
  tab.click("Look for Fantasy")
  expect matches(tab) == ["Midnight Pojangmacha", "Tower Delivery"]
  tab.click("Remove: Food")
  expect tab.is_visible("10 series for you")
}

test "avoiding a broad theme strikes out the narrower ones, and drops their series" {
  tab = open_tab("/")
  tab.click("Avoid Fantasy")
  tab.click(css(".name", text: "Fantasy"))
  expect tab.texts(css(".name.avoided")) == ["Fantasy", "Second life", "Supernatural", "Dungeons"]
  expect matches(tab).size == 14 and not matches(tab).has("The Ninth Tail")
}

test "avoiding a twist that she hasn't reached changes no list and no count" {
  tab = open_tab("/")
  before = (matches(tab), tab.texts(css(".count")))
  pick(tab, "Avoiding", "Betrayal")
  tab.click("Avoid Death")
  expect tab.count(css(".picker-avoid .chip")) == 2
  expect (matches(tab), tab.texts(css(".count"))) == before
}

test "a theme is sought or avoided but never both, and a second press lets it go" {
  tab = open_tab("/")
  tab.click("Look for Fantasy")
  pick(tab, "Avoiding", "Fantasy")
  expect tab.count(css(".picker-seek .chip")) == 0 and matches(tab).size == 14
  tab.click("Avoid Fantasy")
  expect matches(tab).size == 24
}

test "seeking something beneath an avoided theme is explained" {
  tab = open_tab("/")
  pick(tab, "Looking for", "Ghosts")
  tab.click("Avoid Fantasy")
  expect matches(tab).is_empty()
  expect tab.is_visible(
    "Nothing can match, because Ghosts comes under Fantasy, which you're avoiding."
  )
}

test "the filters last through a reload, until they're cleared" {
  tab = open_tab("/")
  tab.type("Free episodes left", "40")
  tab.click("Look for Fantasy")
  tab.reload()
  expect matches(tab) == ["Rank F Janitor", "Tower Delivery"] and tab.is_visible("40+")
  tab.type("Search", "tower")
  tab.click("Clear filters")
  expect matches(tab).size == 24 and tab.is_visible("Any")
}

test "Backspace in an empty filter removes its last theme" {
  set_time_limit(120s)
  tab = open_tab("/")
  pick(tab, "Looking for", "Food")
  pick(tab, "Looking for", "Comedy")
  tab.press_in("Looking for", "backspace")
  expect tab.is_visible("Remove: Food") and not tab.is_visible("Remove: Comedy")
}

fn field_heights(tab: BrowserTab) -> List<F64> {
  [340, 390, 560, 832, 992, 1280].map(width => {
    tab.resize(width, 800)
    tab.bounding_box(css(".picker-seek .multi-select")).height
  })
}

test "a field with one chip has one line, even for the longest name" {
  set_time_limit(120s)
  tab = open_tab("/?search=hanyang")
  empty = field_heights(tab)
  pick(tab, "Looking for", each("Comedy", "Enemies to lovers"))
  for i, height in field_heights(tab) { expect (height - empty[i]).abs() < 4.0 }
}
