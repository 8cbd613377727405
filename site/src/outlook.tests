import test_tabs { BrowserTab, css, open_blank_tab, open_tab }
import ./browsing { matches, on_card, read_to, watch_for }
import ./explain
import ./made_up { story }
import ./outline { covers }
import ./reader { Reader }
import ./themes { Theme }

// The three lines under "Heads-ups" in README.md, worked out an episode at a time. It's kept apart
// from the code on purpose.
fn model(tags: [(Theme, Episode)], episodes: Int, free: Int, bookmark: Int) -> List<Text> {
  deaths = tags.filter(tag => covers(:death, tag.0)).map(tag => Int(tag.1))
  first = deaths.min() else return []
  if bookmark >= episodes { return ["Death from episode {first}"] }

  var last = bookmark + 1
  while last % 10 != 0 and last < episodes { last += 1 }
  for episode in bookmark + 1..=last {
    if episode > 3 and deaths.has(episode) { return ["Death coming by episode {last}"] }
  }

  if first <= 3 or first <= bookmark { return ["Death from episode {first}, and it may recur"] }
  if free > last and first > free { last = free }
  ["No Death through episode {last}, but it comes later"]
}

const some_themes: List<Theme> = [:death, :murder, :suicide, :gore]

test "at every bookmark of any story, a heads-up says what a slow model does" (
  length: u8,
  free_part: u8,
  places: List<(u8, u8)>,
) {
  episodes = Int(length) % 45 + 1
  free = Int(free_part) % (episodes + 1)
  tags: List<(Theme, Episode)> = places[..min(4, places.size)].map(((kind, at)) => {
    (some_themes[Int(kind) % some_themes.size], Int(at) % episodes + 1)
  })

  var reader = Reader {}
  reader.set_heads_up(:death, true)
  for bookmark in 0..=episodes + 1 {
    reader.read_to("a", bookmark)
    glimpse = reader.survey([story("a", tags, episodes: episodes, free: free)])[0]
    expect glimpse.heads_up_facts.map(it => explain.outlook(it, glimpse))
      == model(tags, episodes, free, bookmark)
  }
}

fn flags(tab: BrowserTab) -> List<Text> { tab.texts(css(".about .warned")) }

fn flags_at(tab: BrowserTab, id: Str, episode: Int) -> List<Text> {
  if episode == 0 { tab.visit("/series/{id}") } else { read_to(tab, id, episode) }
  flags(tab)
}

fn watching_for_death() -> BrowserTab {
  tab = open_blank_tab()
  watch_for(tab, ["Death"])
  tab
}

fn no_death_through(episode: Int) -> List<Text> {
  ["No Death through episode {episode}, but it comes later"]
}

test "a heads-up follows her bookmark, alike on a card, its page and its shelf row" with test_tabs {
  set_time_limit(120s)
  tab = open_tab("/warnings")
  finder = open_tab("/?search=food")
  shelf = open_tab("/shelf")
  tab.click("Flag: Death")
  expect on_card(finder, "royal-taster", ".warned") == ["Death, somewhere in the run"]
  tab.click("Heads-up: Death")
  expect on_card(finder, "royal-taster", ".warned") == no_death_through(12)
  expect matches(finder).has("Kimchi in Orbit")
  expect on_card(finder, "orbit-kimchi", ".warned").is_empty()

  lines: List<(Int, Text)> = [
    (10, "No Death through episode 20, but it comes later"),
    (19, "No Death through episode 20, but it comes later"),
    (20, "Death coming by episode 30"),
    (28, "Death coming by episode 30"),
    (29, "Death from episode 29, and it may recur"),
    (60, "Death from episode 29, and it may recur"),
    (94, "Death from episode 29"),
    (19, "No Death through episode 20, but it comes later"),
  ]
  for (episode, line) in lines {
    expect flags_at(tab, "royal-taster", episode) == [line]
    expect on_card(shelf, "royal-taster", ".warned") == [line]

    // A finished series has no card.
    if episode < 94 { expect on_card(finder, "royal-taster", ".warned") == [line] }
  }
}

test "a heads-up vouches for the free episodes only if they're all clear" with test_tabs {
  set_time_limit(120s)
  tab = watching_for_death()
  expect flags_at(tab, "plum-blossom-blade", 0) == no_death_through(35)
  expect flags_at(tab, "plum-blossom-blade", 29) == no_death_through(35)
  expect flags_at(tab, "plum-blossom-blade", 30) == no_death_through(40)
  expect flags_at(tab, "cat-landlord", 0) == no_death_through(10)
  expect flags_at(tab, "cat-landlord", 59) == no_death_through(60)
  expect flags_at(tab, "cat-landlord", 60) == ["Death coming by episode 64"]
}

test "a second death is announced too, without saying which kind it is" with test_tabs {
  set_time_limit(120s)
  tab = watching_for_death()
  expect flags_at(tab, "last-train", 22) == ["Death from episode 22, and it may recur"]
  expect flags_at(tab, "last-train", 30) == ["Death coming by episode 40"]
  expect not tab.screen().contains("Suicide")
  tab.click("Warnings")
  tab.click("Flag: Suicide")
  tab.back()
  expect flags(tab) == ["Death coming by episode 40", "Suicide, somewhere in the run"]
  expect flags_at(tab, "last-train", 38)
    == ["Death from episode 22, and it may recur", "Suicide, somewhere in the run"]
}

test "heads-ups come in her warnings' order, and her other warnings follow" with test_tabs {
  set_time_limit(120s)
  tab = open_tab("/warnings")
  for theme in ["Violence", "Death", "Abuse"] { tab.click("Flag: {theme}") }
  for theme in ["Abuse", "Violence"] { tab.click("Heads-up: {theme}") }
  expect flags_at(tab, "apartment-404", 10) == [
    "No Violence through episode 20, but it comes later",
    "Abuse coming by episode 20",
    "Death, somewhere in the run",
  ]
  expect tab.texts(css(".about .coming")) == ["Abuse coming by episode 20"]

  // Its border makes it taller than the other lines.
  lines = tab.bounding_boxes(css(".about .warned"))
  expect lines[1].height >= max(lines[0].height, lines[2].height) + 4.0
  expect flags_at(tab, "hanyang-dead", 0)
    == ["Violence from episode 2, and it may recur", "Death, somewhere in the run"]
}

test "sliding moves no heads-up until she saves" with test_tabs {
  set_time_limit(120s)
  tab = watching_for_death()
  tab.visit("/series/royal-taster")
  tab.type("Slide to an episode", "20")
  expect flags(tab) == no_death_through(12)
  tab.click("Save")
  expect flags(tab) == ["Death coming by episode 30"]
}
