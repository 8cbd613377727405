import test_tabs { css, open_tab }
import ./browsing { on_card, read_to, timeline }

with test_tabs

test "a card opens its series, whose timeline stops at the opening" {
  tab = open_tab("/")
  tab.click("Last Train on Line 2")
  expect tab.texts(css("dd")) == ["60", "0", "10"]
  expect tab.texts(css(".timeline b")) == ["Time loop", "Mystery", "Survival"]
  expect tab.texts(css(".timeline small")) == ["Science fiction", "Suspense", "Adventure"]
  expect tab.texts(css(".timeline .from")) == ["ep. 1", "ep. 1", "ep. 3"]
  expect tab.is_visible("Episodes 4–60 are sealed")
}

test "a series that isn't in the catalog isn't found" {
  expect open_tab("/series/nothing").is_visible("There's no such page")
}

test "similar series go by what she knows, and leave out what she's avoiding" {
  tab = open_tab("/series/apartment-404")
  expect tab.texts(css("#similar h3"))
    == ["Midnight Pojangmacha", "Dokkaebi Realty", "The Ninth Tail"]
  tab.click("Find")
  tab.click("Avoid Comedy")
  tab.back()
  expect tab.texts(css("#similar h3"))
    == ["Midnight Pojangmacha", "The King's Taster", "Last Train on Line 2"]
}

test "an episode that's typed but not saved doesn't follow her to the next series" {
  tab = open_tab("/series/apartment-404")
  tab.type("Last episode read", "15")
  tab.click("Dokkaebi Realty")
  expect tab.value("Last episode read") == "0"
}

test "a similar series says what it shares with the open one, and not with her shelf" {
  set_time_limit(120s)
  tab = open_tab("/shelf")
  read_to(tab, "midnight-pojangmacha", 8)
  tab.click("Love it")
  tab.visit("/series/royal-taster")
  expect tab.texts(css("#similar h3"))
    == ["The Dead of Hanyang", "Letters from Gangneung", "Rooftop Radio"]
  expect tab.texts(css("#similar .alike")) == [
    "Shares Suspense and Joseon with The King's Taster",
    "Shares Mystery and Everyday life with The King's Taster",
    "Shares Mystery and Everyday life with The King's Taster",
  ]
  expect tab.texts(css(".about .alike"))
    == ["Shares Food with Midnight Pojangmacha, which you love"]
  tab.click("Find")
  expect on_card(tab, "winter-letters", ".alike")
    == ["Shares Workplace with Midnight Pojangmacha, which you love"]
}

test "it says so whatever she thinks of the open one, and says if she loves it" {
  tab = open_tab("/series/royal-taster")
  tab.click("I finished episode 1")
  for (opinion, aside) in [("Dropped it", ""), ("Like it", ""), ("Love it", ", which you love")] {
    tab.click(opinion)
    expect on_card(tab, "hanyang-dead", ".alike")
      == ["Shares Suspense and Joseon with The King's Taster{aside}"]
  }
}

test "the story so far says how far its tags go" {
  opening = "These are the tags from the first 3 episodes, which anyone may know."
  caption = css(".below hgroup p")
  tab = open_tab("/series/royal-taster")
  for (episode, words) in [
    (0, opening),
    (2, opening),
    (3, "These are the tags up to your bookmark at episode 3."),
  ] {
    if episode > 0 { read_to(tab, "royal-taster", episode) }
    expect tab.texts(caption) == [words]
    expect timeline(tab) == ["Joseon", "Food", "Court intrigue", "Mystery"]
  }

  read_to(tab, "royal-taster", 94)
  expect tab.texts(caption) == ["You've read it all, so this is every tag."]
  expect timeline(tab).size == 8
}
