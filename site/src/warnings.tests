import json
import test_tabs { BrowserTab, css, open_blank_tab, open_tab, role }
import ./browsing {
  accept_samples, clear_filter, count_of, matches, on_card, open_with, pick, read_to, saved_reader,
  warnings_field, watch_for,
}
import ./reader { Reader }

with test_tabs

// The text of a save that has just these warnings.
fn warned_of(about: [Theme], response: Response) -> Text {
  json.encode(Reader { warnings: Map.of(about, theme => (theme, response)) })
}

test "a warning has a count only once it's on" {
  tab = open_tab("/warnings")
  expect tab.texts(css(".setting small")).all(note => note.is_empty())
  tab.click("Flag: Animal death")
  expect tab.texts(css(".setting small")).filter(note => not note.is_empty()) == ["In 4 series"]
}

test "a flag names only the theme that she asked about, and moves nothing" {
  tab = open_tab("/")
  before = matches(tab)
  tab.click("Warnings")
  tab.click("Flag: Death")
  expect tab.texts(css("[data-warning=death] small")) == ["In 10 series"]
  expect tab.texts(css("[data-warning=animal_death] small")) == ["Covered by Death"]
  tab.click("Find")
  expect matches(tab) == before and count_of(tab, "death") == "2"
  expect tab.texts(css(".warned")) == List.filled(10, "Death, somewhere in the run")
  tab.click("My Landlord Is a Cat")
  expect tab.is_visible("Death, somewhere in the run") and not tab.screen().contains("Animal")
}

test "hiding outlasts a reload and clearing the filters, and ends when she opts out" {
  tab = open_tab("/warnings")
  tab.click("Hide: Animal death")
  tab.visit("/")
  tab.click("Look for Comedy")
  tab.click("Clear filters")
  tab.click("4 left out, and why")
  expect on_card(tab, "cat-landlord", "dd")
    == ["Your warning for Animal death applies somewhere in the run"]

  tab.click("Warnings")
  tab.click("Off: Animal death")
  tab.click("Find")
  expect matches(tab).size == 24 and tab.count(css(".warned")) == 0
}

test "avoiding says that it doesn't look ahead, and a warning makes it do so" {
  tab = open_tab("/")
  pick(tab, "Avoiding", "Love triangle")
  expect matches(tab).size == 24
  tab.click("turn on a warning")
  pick(tab, warnings_field, "Love triangle")
  expect tab.is_visible("In 3 series, hidden since you're avoiding Love triangle")
  tab.click("Find")
  expect matches(tab).size == 21
}

test "hiding Betrayal hides every series that ever has it, or has Infidelity" {
  set_time_limit(120s)
  tab = open_with(warned_of([:betrayal], :hide), "/")
  tab.click("8 left out, and why")
  expect tab.texts(css("#left-out dt")) == [
    "The Ninth Tail", "Rank F Janitor", "The King's Taster", "Plum Blossom Blade",
    "A Contract for Spring", "The Celadon Job", "The Dead of Hanyang", "The Glass Heiress",
  ]
}

test "a series has all its flags as a match, as a near miss, on its page and as a similar one" {
  set_time_limit(120s)
  both: List<Text> = ["Death and Betrayal, somewhere in the run"]
  tab = open_with(warned_of([:death, :illness, :betrayal], :flag), "/")
  expect on_card(tab, "royal-taster", ".warned") == both
  tab.click("Look for Period drama")
  tab.click("Look for Comedy")
  expect tab.texts(css("#near-misses [data-series=royal-taster] .warned")) == both
  tab.click("The King's Taster")
  expect tab.texts(css(".about .warned")) == both
  tab.visit("/series/hanyang-dead")
  expect tab.texts(css("#similar [data-series=royal-taster] .warned")) == both
}

test "a hidden series isn't offered as a similar one" {
  response = each(Response.flag, Response.hide)
  tab = open_with(warned_of([:betrayal], response), "/series/apartment-404")
  expect tab.texts(css("#similar h3")).has("The Ninth Tail") == (response == :flag)
}

test "every warning that's on has a row, where it can be changed" {
  labels = open_with(warned_of(Theme.all, :flag), "/warnings").texts(css(".setting b"))
  for theme in Theme.all { expect labels.has(theme.label) }
}

test "no other control turns a warning or a heads-up on or off" {
  set_time_limit(120s)
  tab = open_with(warned_of([:death], :hide), "/warnings")
  tab.click("Heads-up: Death")
  tab.click("My shelf")
  accept_samples(tab)
  tab.click("Remove Tower Delivery")
  tab.click("Undo")
  read_to(tab, "ten-ring", 50)
  tab.click("I finished episode 51")
  tab.click("Love it")
  tab.click("Find")
  tab.click("Avoid Death")
  tab.click("Avoid Abuse")
  tab.type("Free episodes left", "5")
  tab.click(clear_filter)
  tab.click("Clear filters")
  saved = saved_reader(tab)
  expect saved.warnings.keys() == [:death] and saved.warnings.get(:death) == :hide
  expect saved.heads_ups.keys() == [:death]
}

const only_so_far = "Avoided only as far as you know. Choose Hide to check whole runs."

fn notes_under(tab: BrowserTab, theme: Theme) -> List<Text> {
  tab.texts(css("[data-warning={theme.name}] small"))
}

test "a broader flag isn't said to cover a theme that she avoids" {
  set_time_limit(120s)
  tab = open_with(warned_of([:death], :flag), "/")
  pick(tab, "Avoiding", "Animal death")
  expect matches(tab).size == 24
  tab.click("Warnings")
  expect notes_under(tab, :animal_death) == [only_so_far]
  expect notes_under(tab, :suicide) == ["Covered by Death"]
  tab.click("Hide: Animal death")
  tab.click("Find")
  expect matches(tab).size == 20
}

test "a theme that she avoids through a broader one is covered once a warning hides it" {
  set_time_limit(120s)
  tab = open_with(warned_of([:death], :flag), "/")
  tab.click("Avoid Violence")
  tab.click("Warnings")
  expect notes_under(tab, :murder) == [only_so_far, only_so_far]
  tab.click("Hide: Death")
  expect notes_under(tab, :murder) == ["Covered by Death", "Covered by Death"]
  expect notes_under(tab, :gore) == [only_so_far]
}

fn switches(tab: BrowserTab) -> Int { tab.count(role(:switch)) }

test "a heads-up is off at first, is kept between Flag and Hide, and goes with its warning" {
  set_time_limit(120s)
  tab = open_tab("/warnings")
  expect switches(tab) == 0 and tab.has_text(css("hgroup"), "Heads-up reveals two more things")
  tab.click("Flag: Death")
  expect switches(tab) == 1 and not tab.is_checked("Heads-up: Death")
  tab.click("Heads-up: Death")
  for response in ["Hide", "Flag"] {
    tab.click("{response}: Death")
    tab.reload()
    expect tab.is_checked("Heads-up: Death")
  }

  tab.click(each("Off: Death", "Remove: Death"))
  expect switches(tab) == 0
  tab.click("Flag: Death")
  expect not tab.is_checked("Heads-up: Death")
}

test "a heads-up doesn't spread to a broader or narrower warning, or change its own" {
  set_time_limit(120s)
  tab = open_with(warned_of([:deception, :betrayal, :infidelity], :hide), "/warnings")
  before = saved_reader(tab)
  tab.click("Heads-up: Betrayal")
  expect saved_reader(tab) == Reader { ..before, heads_ups: Set.of([Theme.betrayal]) }
  expect not tab.is_checked("Heads-up: Deception") and not tab.is_checked("Heads-up: Infidelity")
  tab.click("Heads-up: Betrayal")
  expect saved_reader(tab) == before
}

test "hiding or avoiding Death leaves out the stories about the dead, but not a mere ghost" {
  set_time_limit(120s)
  tab = open_with(warned_of([:death], :hide), "/")
  expect matches(tab).size == 14 and matches(tab)[0] == "The Ninth Tail"
  expect matches(tab).has("Dokkaebi Realty") and not matches(tab).has("Midnight Pojangmacha")
  tab.click("Warnings")
  expect tab.has_text(
    css("hgroup"),
    "Warnings go by the tags, and a ghost alone doesn't count as Death.",
  )
  tab.click("Off: Death")
  tab.click("Find")
  pick(tab, "Avoiding", "Death")
  expect matches(tab).size == 22
}

test "a heads-up doesn't call a story about the dead clear of Death" {
  set_time_limit(120s)
  tab = open_blank_tab()
  watch_for(tab, ["Death"])
  tab.click("Find")
  for id in ["midnight-pojangmacha", "hanyang-dead"] {
    expect on_card(tab, id, ".warned") == ["Death from episode 1, and it may recur"]
  }

  tab.click(clear_filter)
  expect matches(tab).size == 21
  tab.click("3 left out, and why")
  expect tab.texts(css("#left-out dt"))
    == ["Midnight Pojangmacha", "My Landlord Is a Cat", "The Dead of Hanyang"]
  read_to(tab, "hanyang-dead", 70)
  tab.click("My shelf")
  expect on_card(tab, "hanyang-dead", ".warned") == ["Death coming by episode 80"]
}
