import test_tabs { css, open_tab, wait }
import ./browsing { accept_samples, matches, timeline }
import ./catalog

with test_tabs

test "the example in README.md runs as shown" {
  set_time_limit(120s)
  tab = open_tab("/")
  expect tab.is_visible("24 series for you")
  tab.type("Looking for", "Food")
  tab.press("enter")
  expect matches(tab).size == 5
  tab.type("Avoiding", "Fantasy")
  tab.press("enter")
  expect matches(tab) == ["The King's Taster", "Haenyeo Summer", "Kimchi in Orbit"]
  tab.click("The King's Taster")
  expect timeline(tab) == ["Joseon", "Food", "Court intrigue", "Mystery"]
  expect tab.is_visible("Episodes 4–94 are sealed")
}

test "a wrong address leads back to the finder" {
  tab = open_tab("/nowhere")
  tab.click("Find a comic")
  expect tab.is_visible("24 series for you")
}

test "no series' card or page names a theme that comes after its opening" {
  set_time_limit(120s)
  finder = open_tab("/")
  tab = open_tab("/shelf")
  for one in catalog.all() {
    id = one.listing.id
    tab.visit("/series/{id}")
    parts = finder.texts(css("[data-series={id}]")) + tab.texts(css(".about, .below"))
    for tag in one.glimpse(one.listing.episodes, []).tags {
      expect parts.any(text => text.contains(tag.theme.label)) == (tag.from <= 3)
    }
  }
}

test "just looking moves no bookmark and opts into nothing" {
  set_time_limit(120s)
  tab = open_tab(each("/", "/shelf", "/warnings", "/series/encore"))
  wait(1m)
  expect tab.stored(:local, "reader") is none
}

test "going back while the page asks about a leap saves nothing" {
  tab = open_tab("/")
  tab.click("Ten Ring")
  tab.type("Last episode read", "100")
  tab.click("Save")
  expect tab.is_visible("Yes, I have")
  tab.back()
  expect not tab.is_visible("Yes, I have") and tab.stored(:local, "reader") is none
}

test "every screen fits a small phone" {
  set_time_limit(120s)
  tab = open_tab("/shelf")
  tab.resize(340, 700)
  for address in ["/", "/warnings", "/shelf", "/series/royal-taster"] {
    tab.visit(address)
    if address == "/shelf" { accept_samples(tab) }
    expect not tab.overflows_horizontally(css("html"))
  }
}

test "random use breaks nothing" {
  set_time_limit(120s)
  open_tab(each("/", "/shelf", "/warnings", "/series/encore")).run_random_steps(40)
}
