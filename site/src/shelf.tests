import test_tabs { BrowserTab, css, in_row, open_tab }
import ./browsing { accept_samples, on_card, read_to }
import ./catalog

with test_tabs

fn sample_shelf() -> BrowserTab {
  tab = open_tab("/shelf")
  accept_samples(tab)
  tab
}

test "the samples are named before they're added, and declining saves nothing" {
  set_time_limit(120s)
  tab = open_tab("/shelf")
  tab.double_click("Pretend I've begun three")
  expect tab.is_visible("Add three sample bookmarks?")
  expect tab.is_visible(
    "This moves your real bookmarks to episode 8 of Midnight Pojangmacha, episode 13 of The King's Taster and episode 13 of Tower Delivery."
  )

  if each(true, false) { tab.click("Cancel") } else { tab.press("escape") }
  expect tab.is_visible("Nothing here yet") and tab.stored(:local, "reader") is none
}

test "the samples show only opening tags, and one more press on each shows no twist" {
  tab = sample_shelf()
  for one in catalog.all() {
    if not samples.any(sample => sample.0 == one.listing.id) { continue }
    expect on_card(tab, one.listing.id, ".tag")
      == one.glimpse(0, []).tags.map(tag => copy tag.theme.label)
    tab.click(css("[data-series={one.listing.id}] button", showing: "I finished"))
  }

  expect tab.texts(css(".new")) == ["New: Found family", "New: Slow burn", "New: Rivalry"]
}

test "the shelf shows her place in each series, and the total" {
  tab = sample_shelf()
  expect tab.texts(css(".place")) == [
    "Read 8 of 86 · 12 free left",
    "Read 13 of 94 · 0 free left",
    "Read 13 of 132 · 32 free left",
  ]
  expect tab.has_text(css("hgroup"), "You've read 34 episodes of 3 series.")
  tab.click("your recommendations")
  expect on_card(tab, "tower-delivery", ".byline") == ["Kim Ppalli · Read 13 of 132"]
  expect on_card(tab, "tower-delivery", ".free") == ["32 free left"]
}

test "a tag is marked as new in the episode where it begins" {
  tab = sample_shelf()
  expect tab.count(css(".new")) == 0
  tab.click(in_row("Tower Delivery", "I finished episode 14"))
  expect on_card(tab, "tower-delivery", ".tag") == ["Dungeons", "Food", "Comedy", "New: Rivalry"]
}

test "a series that she's in the middle of shows its warning, even if it's hidden in the finder" {
  tab = sample_shelf()
  tab.click("Warnings")
  tab.click("Hide: Torture")
  tab.click("My shelf")
  expect on_card(tab, "royal-taster", ".warned") == ["Torture, somewhere in the run"]
}

test "Undo puts back a removed series' place and her opinion of it" {
  tab = sample_shelf()
  tab.click("Remove Midnight Pojangmacha")
  expect tab.count(css("article")) == 2
  tab.click("Undo")
  expect on_card(tab, "midnight-pojangmacha", ".place") == ["Read 8 of 86 · 12 free left"]
  expect on_card(tab, "midnight-pojangmacha", "[aria-pressed=true]") == ["Love it"]
}

test "Undo overwrites a bookmark that she has made since in another tab, unless it's further" {
  (since, place) = each((1, "Read 13 of 132 · 32 free left"), (14, "Read 14 of 132 · 31 free left"))
  tab = sample_shelf()
  tab.click("Remove Tower Delivery")
  read_to(open_tab("/shelf"), "tower-delivery", since)
  tab.click("Undo")
  expect on_card(tab, "tower-delivery", ".place") == [place]
  expect tab.screen().contains("has a further bookmark") == (since == 14)
}

// Removes The King's Taster, which she loves, and takes the samples before she presses Undo.
fn undo_over_samples(episode: Int) -> BrowserTab {
  tab = open_tab("/shelf")
  read_to(tab, "royal-taster", episode)
  tab.click("Love it")
  tab.click("My shelf")
  tab.click("Remove The King's Taster")
  accept_samples(tab)
  tab.click("Undo")
  tab
}

const further_kept = "The King's Taster has a further bookmark now, so that one was kept."

test "Undo puts her bookmark and opinion back over a sample that's no further" {
  set_time_limit(120s)
  episode = each(60, 13)
  tab = undo_over_samples(episode)
  expect tab.texts(css(".place")) == [
    "Read 8 of 86 · 12 free left",
    "Read {episode} of 94 · 0 free left",
    "Read 13 of 132 · 32 free left",
  ]
  expect on_card(tab, "royal-taster", "[aria-pressed=true]") == ["Love it"]
  expect not tab.is_visible(further_kept)
}

test "Undo keeps a further bookmark, and says so" {
  set_time_limit(120s)
  tab = undo_over_samples(5)
  expect on_card(tab, "royal-taster", ".place") == ["Read 13 of 94 · 0 free left"]
  expect on_card(tab, "royal-taster", "[aria-pressed=true]") == ["Like it"]
  expect tab.is_visible(further_kept)
}
