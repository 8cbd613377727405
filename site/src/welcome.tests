import test_tabs { open_tab }
import ./browsing { timeline }

with test_tabs

test "the folk tale unseals as it's read, and nothing is saved" {
  tab = open_tab("/")
  expect timeline(tab) == ["Folklore", "Illness", "Friendship"]
  tab.type("Read the folk tale", "11")
  expect timeline(tab) == ["Folklore", "Illness", "Friendship", "Betrayal"]
  expect tab.stored(:local, "reader") is none
}

test "the welcome steps aside once she has begun a series" {
  tab = open_tab("/")
  expect tab.is_visible("Keep its twists.")
  tab.click("Ten Ring")
  tab.click("I finished episode 1")
  tab.click("Find")
  expect not tab.is_visible("Keep its twists.")
}
