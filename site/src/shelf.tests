import test_tabs { BrowserTab, css, open_tab }
import ./browsing { on_card }

with test_tabs

fn sample_shelf() -> BrowserTab {
  tab = open_tab("/shelf")
  tab.click("Pretend I've begun three")
  tab
}

test "the shelf shows her place in each series, and the total" {
  tab = sample_shelf()
  expect tab.texts(css(".place")) == [
    "Read 8 of 86 · 12 free left",
    "Read 28 of 94 · 0 free left",
    "Read 13 of 132 · 32 free left",
  ]
  expect tab.has_text(css("hgroup"), "You've read 49 episodes of 3 series.")
  tab.click("your recommendations")
  expect on_card(tab, "tower-delivery", ".byline") == ["Kim Ppalli · Read 13 of 132"]
  expect on_card(tab, "tower-delivery", ".free") == ["32 free left"]
}

test "a tag is marked as new in the episode where it begins" {
  tab = sample_shelf()
  expect tab.count(css(".new")) == 0
  tab.click("I finished episode 14")
  expect on_card(tab, "tower-delivery", ".tag") == ["Dungeons", "Food", "Comedy", "New: Rivalry"]
}

test "a series that she's in the middle of shows its warning, even if it's hidden in the finder" {
  tab = sample_shelf()
  tab.click("Warnings")
  tab.click("Hide: Torture")
  tab.click("My shelf")
  expect on_card(tab, "royal-taster", ".warned") == ["Torture, somewhere in the run"]
}

test "Undo puts back a removed series' place and her opinion of it" {
  tab = sample_shelf()
  tab.click("Remove Midnight Pojangmacha")
  expect tab.count(css("article")) == 2
  tab.click("Undo")
  expect on_card(tab, "midnight-pojangmacha", ".place") == ["Read 8 of 86 · 12 free left"]
  expect on_card(tab, "midnight-pojangmacha", "[aria-pressed=true]") == ["Love it"]
}

test "Undo doesn't overwrite a bookmark that she has made since, in another tab" {
  tab = sample_shelf()
  tab.click("Remove Tower Delivery")
  open_tab("/series/tower-delivery").click("I finished episode 1")
  tab.click("Undo")
  expect on_card(tab, "tower-delivery", ".place") == ["Read 1 of 132 · 44 free left"]
}
