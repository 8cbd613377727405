import test_tabs { BrowserTab, becomes_true, css, open_tab, wait }
import ./browsing { count_of, matches, on_card, pick, read_to, saved_reader, timeline }

with test_tabs

const opening: List<Text> = ["Gumiho", "Comedy", "Office romance"]

test "finishing an episode reveals its tag, and a double click counts once" {
  tab = open_tab("/series/ninth-tail")
  read_to(tab, "ninth-tail", 6)
  tab.double_click("I finished episode 7")
  expect timeline(tab) == opening and tab.value("Last episode read") == "7"
  wait(1s)
  tab.click("I finished episode 8")
  expect timeline(tab) == opening + ["Slow burn"]
  expect tab.texts(css("dd")) == ["112", "8", "7"] and tab.is_visible("Episodes 9–112 are sealed")
}

test "a slow double click counts once too" {
  tab = open_tab("/series/ninth-tail")
  tab.click("I finished episode 1")
  wait(250ms)
  tab.click("I finished episode 2")
  expect tab.value("Last episode read") == "1"
}

test "sliding reveals nothing, and is forgotten if it isn't saved" {
  tab = open_tab("/series/ninth-tail")
  tab.type("Slide to an episode", "100")
  expect tab.value("Last episode read") == "100" and timeline(tab) == opening
  tab.reload()
  expect tab.value("Last episode read") == "0"
}

test "a long leap is asked about, and Escape leaves the story sealed" {
  tab = open_tab("/series/ninth-tail")
  tab.type("Last episode read", "110")
  tab.press("enter")
  expect tab.is_visible("Have you read up to episode 110?")
  tab.press("escape")
  expect timeline(tab) == opening
}

test "a leap of 20 is saved at once, and one of 21 only once she agrees" {
  tab = open_tab("/series/ninth-tail")
  tab.type("Last episode read", "20")
  tab.click("Save")
  expect timeline(tab) == opening + ["Slow burn"]
  tab.type("Last episode read", "41")
  tab.click("Save")
  expect tab.texts(css("dd"))[1] == "20"
  tab.click("Yes, I have")
  expect tab.texts(css("dd"))[1] == "41"
}

test "an episode that doesn't exist can't be saved" {
  tab = open_tab("/series/ninth-tail")
  for typed in ["113", "-1", "", "ten", "2.5"] {
    tab.type("Last episode read", typed)
    expect tab.is_disabled("Save") and tab.is_visible("Enter an episode from 0 to 112.")
  }
}

test "the end unseals everything, and moving the bookmark back seals it again" {
  set_time_limit(120s)
  tab = open_tab("/series/ninth-tail")
  read_to(tab, "ninth-tail", 111)
  expect tab.is_visible("Episode 112 is sealed")
  tab.click("I finished episode 112")
  expect timeline(tab).size == 7 and tab.count(css(".seal")) == 0 and tab.is_disabled("All read")
  read_to(tab, "ninth-tail", 0)
  expect timeline(tab) == opening
}

test "the bars and the seal are drawn to scale" {
  set_time_limit(120s)
  tab = open_tab("/series/last-train")
  read_to(tab, "last-train", 15)
  run = tab.bounding_box(css(".run"))

  // Friendship begins in episode 11 of 60.
  for (part, from, to) in [("li:last-child .bar", 10.0, 15.0), (".seal", 15.0, 60.0)] {
    box = tab.bounding_box(css(part))
    expect (box.x - run.x - run.width * from / 60.0).abs() < 1.0
    expect (box.width - run.width * (to - from) / 60.0).abs() < 1.0
  }
}

test "a twist counts in the finder from the moment that she reaches it, even in another tab" {
  set_time_limit(120s)
  finder = open_tab("/")
  pick(finder, "Looking for", "Betrayal")
  tab = open_tab("/series/ninth-tail")
  read_to(tab, "ninth-tail", 77)
  wait(1s)
  expect matches(finder).is_empty() and count_of(finder, "deception") == "0"
  tab.click("I finished episode 78")
  expect becomes_true(2s, () => matches(finder) == ["The Ninth Tail"])
  expect count_of(finder, "deception") == "1"
}

test "what she has read moves similar series up, until she drops it" {
  set_time_limit(120s)
  tab = open_tab("/series/tower-delivery")
  tab.click("I finished episode 1")
  tab.click("Love it")
  tab.click("Find")
  expect matches(tab)[0] == "Rank F Janitor"
  expect on_card(tab, "rank-f-janitor", ".alike")
    == ["Shares Dungeons, Everyday life and Comedy with Tower Delivery, which you love"]

  tab.back()
  tab.click("Dropped it")
  tab.click("Find")
  expect matches(tab).size == 23 and tab.count(css(".alike")) == 0
}

fn opinion(tab: BrowserTab) -> List<Text> { tab.texts(css(".segmented [aria-pressed=true]")) }

test "finishing an episode, or a short move either way, keeps her opinion" {
  tab = open_tab("/series/royal-taster")
  read_to(tab, "royal-taster", 20)
  tab.click("Love it")
  tab.click("I finished episode 21")
  expect tab.is_visible("I finished episode 22") and opinion(tab) == ["Love it"]
  for episode in [30, 5] {
    tab.type("Last episode read", "{episode}")
    tab.click("Save")
    expect tab.is_visible("I finished episode {episode + 1}") and opinion(tab) == ["Love it"]
  }
}

test "the line under the field says what saving will do, and saving 0 drops her opinion" {
  tab = open_tab("/series/royal-taster")
  read_to(tab, "royal-taster", 5)
  tab.click("Love it")
  line = css("form [role=status]")
  expect tab.texts(line) == ["Sliding reveals nothing until you save."]
  tab.type("Last episode read", "6")
  expect tab.texts(line) == ["That isn't saved yet."]
  tab.type("Last episode read", "0")
  expect tab.texts(line) == ["Saving takes this off your shelf."]
  tab.click("Save")
  expect saved_reader(tab).shelf.is_empty()
  expect tab.count(css("dialog[open]")) == 0 and not tab.is_visible("Undo")
  tab.click("I finished episode 1")
  expect opinion(tab) == ["Like it"]
}
