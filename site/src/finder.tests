import test_tabs { BrowserTab, open_tab }
import ./browsing { matches, on_card, read_to }

with test_tabs

test "a newcomer sees every series, with only its opening tags" {
  tab = open_tab("/")
  expect matches(tab).size == 24 and tab.is_visible("24 series for you")
  expect on_card(tab, "ninth-tail", ".tag") == ["Gumiho", "Comedy", "Office romance"]
  expect on_card(tab, "ninth-tail", ".free") == ["15 free left"]
}

test "searching for a twist finds nothing, and searching for a premise does" {
  tab = open_tab("/")
  tab.type("Search", "betrayal")
  expect matches(tab).is_empty()
  tab.type("Search", "time loop")
  expect matches(tab) == ["Last Train on Line 2"]
}

test "the order can be changed, and lasts through a reload" {
  tab = open_tab("/")
  tab.type("Order", "Most free episodes")
  tab.reload()
  expect matches(tab)[..3] == ["My Landlord Is a Cat", "Tower Delivery", "Rank F Janitor"]
}

test "the fewest left to read go by her bookmark, and the titles skip their The" {
  tab = open_tab("/shelf")
  read_to(tab, "tower-delivery", 100)
  tab.click("Find")
  tab.type("Order", "Fewest left to read")
  expect matches(tab)[..3] == ["Tower Delivery", "Letters from Gangneung", "Dear Unit 7"]
  tab.type("Order", "Title")
  expect matches(tab)[..5] == [
    "A Contract for Spring",
    "Apartment 404",
    "The Celadon Job",
    "The Dead of Hanyang",
    "Dear Unit 7",
  ]
}

fn search_for(tab: BrowserTab, text: Str) -> List<Text> {
  tab.type("Search", text)
  matches(tab)
}

test "a theme's name finds that theme, and not words in a blurb" {
  set_time_limit(120s)
  tab = open_tab("/")
  expect search_for(tab, "second life") == ["The Villainess Files an Audit", "Plum Blossom Blade"]
  expect search_for(tab, "School") == ["Ten Ring", "Shaman by Correspondence", "Rooftop Radio"]
  expect search_for(tab, "secondhand") == ["Letters from Gangneung"]
}

test "a search can have commas, or be a Korean title" {
  set_time_limit(120s)
  tab = open_tab("/")
  expect search_for(tab, "심야") == ["Midnight Pojangmacha"]
  expect search_for(tab, "ghosts, food") == ["Midnight Pojangmacha"]
  expect search_for(tab, "편지") == ["Dear Unit 7", "Letters from Gangneung"]
  expect search_for(tab, "Encore, Again") == ["Encore, Again"]
}

test "Midnight Pojangmacha's blurb keeps to its premise" {
  expect on_card(open_tab("/"), "midnight-pojangmacha", ".blurb") == [
    "A tent bar under Mapo Bridge serves the newly dead one last dish. The new part-timer starts tonight.",
  ]
}
