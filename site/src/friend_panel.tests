import test_tabs { BrowserTab, css, open_blank_tab }
import ./browsing { between_bars, open_on_phone, pick, read_to, saved_reader, warnings_field }

with test_tabs

const field = "Your friend's last episode"
const nothing_secret = "There's nothing to keep quiet about."
const no_surprises = "No surprises are left for them."

const taster_at_20: List<Text> = [
  "They know about Joseon, Food, Court intrigue, Mystery and Slow burn.",
  "Don't mention Murder or Torture.",
  "Their next surprise is in episode 29.",
]

fn having_read(id: Str, episode: Int) -> BrowserTab {
  tab = open_blank_tab()
  read_to(tab, id, episode)
  tab
}

// The lines, or the message in their place, as a screen reader is told of them.
fn answer(tab: BrowserTab) -> List<Text> { tab.texts(css("#friend [role=status] :is(li, p)")) }

fn ask(tab: BrowserTab, typed: Str) -> List<Text> {
  tab.type(field, typed)
  answer(tab)
}

test "the lines change at the episode where a tag begins" {
  tab = having_read("royal-taster", 60)
  expect tab.is_visible("Talking to a friend")
  expect tab.texts(css("#friend [role=status]")) == [""]
  expect ask(tab, "20") == taster_at_20
  expect ask(tab, "28") == taster_at_20
  expect ask(tab, "29") == [
    "They know about Joseon, Food, Court intrigue, Mystery, Slow burn and Murder.",
    "Don't mention Torture.",
    "Their next surprise is in episode 52.",
  ]
}

test "the opening counts as known, and her warnings and filters make no difference" {
  set_time_limit(120s)
  lines: List<Text> = [
    "They know about Dokkaebi, Comedy, Shamans and Ghosts.",
    "Don't mention Friendship or Trickery.",
    "Their next surprise is in episode 10.",
  ]
  tab = having_read("dokkaebi-realty", 20)
  for typed in ["0", "3", "9"] { expect ask(tab, typed) == lines }
  tab.click("Warnings")
  pick(tab, warnings_field, "Deception")
  tab.click("Heads-up: Deception")
  tab.click("Find")
  pick(tab, "Avoiding", "Ghosts")
  expect saved_reader(tab).stances.get(:ghosts) == :avoid
  expect saved_reader(tab).heads_ups.has(:deception)
  tab.visit("/series/dokkaebi-realty")
  for typed in ["0", "3", "9"] { expect ask(tab, typed) == lines }
}

test "once she has finished, she's told when no surprises are left" {
  tab = having_read("winter-letters", 36)
  expect ask(tab, "29")[1..] == ["Don't mention Ghosts.", "Their next surprise is in episode 30."]
  for typed in ["30", "36"] {
    expect ask(tab, typed) == [
      "They know about Slow burn, Mystery, Workplace, Pets, Secret identity and Ghosts.",
      nothing_secret,
      no_surprises,
    ]
  }
}

test "no friend's episode tells her of the betrayal in episode 71, or that it's the last twist" {
  known = "They know about Joseon, Food, Court intrigue, Mystery, Slow burn, Murder and Torture."
  ahead = "{known} They're ahead of you, so they may know more."
  sealed = "If they have another surprise, it's after episode 60, which is as far as you know."
  tab = having_read("royal-taster", 60)
  for typed in ["52", "60"] { expect ask(tab, typed) == [known, nothing_secret, sealed] }
  for typed in ["61", "70", "71", "93"] {
    expect ask(tab, typed) == [ahead, nothing_secret, sealed]
  }

  expect ask(tab, "94") == [ahead, nothing_secret, no_surprises]
}

test "what isn't an episode gets a message, and asking saves nothing" {
  tab = having_read("royal-taster", 60)
  saved = tab.stored(:local, "reader")
  for typed in ["95", "-1", "2.5", "soon"] {
    expect ask(tab, "20") == taster_at_20 and tab.attribute(field, "aria-invalid") == "false"
    tab.press("enter")
    expect ask(tab, typed) == ["Enter an episode from 0 to 94."]
    expect tab.attribute(field, "aria-invalid") == "true"
  }

  expect ask(tab, "").is_empty()
  expect tab.stored(:local, "reader") == saved
  expect tab.texts(css("dd"))[1] == "60" and tab.value("Last episode read") == "60"
}

test "the lines follow her saved bookmark and not the slider, and a reload empties the field" {
  tab = having_read("royal-taster", 60)
  tab.type(field, "20")
  tab.type("Slide to an episode", "30")
  expect answer(tab) == taster_at_20
  tab.click("Save")
  expect answer(tab) == [taster_at_20[0], "Don't mention Murder.", taster_at_20[2]]
  tab.type("Slide to an episode", "94")
  expect answer(tab)[1] == "Don't mention Murder."
  tab.reload()
  expect tab.value(field) == "" and answer(tab).is_empty()
}

test "the lines follow a bookmark that another tab moves, and go with it" {
  tab = having_read("royal-taster", 30)
  tab.type(field, "20")
  other = having_read("royal-taster", 60)
  expect answer(tab) == taster_at_20
  read_to(other, "royal-taster", 0)
  expect not tab.is_visible("Talking to a friend")
}

test "each series on her shelf has its own empty field, and no other has a panel" {
  set_time_limit(120s)
  tab = having_read("tower-delivery", 13)
  read_to(tab, "royal-taster", 60)
  tab.type(field, "20")
  tab.click("My shelf")
  tab.click("Tower Delivery")
  expect tab.value(field) == "" and answer(tab).is_empty()
  tab.visit("/series/orbit-kimchi")
  expect not tab.is_visible("Talking to a friend")
  tab.click("I finished episode 1")
  expect tab.is_visible("Talking to a friend")
  tab.click("Dropped it")
  expect ask(tab, "0")[0] == "They know about Space, Food and Comedy."

  // This goes straight from one series' page to another's, and back.
  tab.click("Tower Delivery")
  expect tab.texts(css("h1")) == ["Tower Delivery"] and tab.value(field) == ""
  tab.type(field, "5")
  tab.back()
  expect tab.texts(css("h1")) == ["Kimchi in Orbit"] and tab.value(field) == ""
}

test "a phone can show the field and all three lines at once" {
  set_time_limit(120s)
  tab = open_on_phone()
  read_to(tab, "plum-blossom-blade", 176)
  expect ask(tab, "26")[1..] == [
    "Don't mention Gore, Betrayal, Animal death or War.",
    "Their next surprise is in episode 45.",
  ]
  (top, bottom) = between_bars(tab)
  tab.scroll_by(css("html"), 0.0, tab.bounding_box(css("#friend")).y - top - 1.0)
  boxes = tab.bounding_boxes(css("#friend :is(input, li)"))
  expect boxes.size == 4 and boxes.all(it => top <= it.y and it.y + it.height <= bottom)
  expect not tab.overflows_horizontally(css("html"))
}
