import test_tabs { BrowserTab, css, open_tab, role }
import ./browsing { matches, pick, saved_reader }

with test_tabs

const field = "Any theme can be a warning"

test "naming a warning that's on already doesn't opt her into a narrower one" {
  set_time_limit(120s)
  tab = open_tab("/warnings")
  tab.click("Flag: Death")
  tab.type(field, "death")
  tab.press("enter")
  expect tab.texts(css("[data-warning=death_of_a_lead] small")) == ["Covered by Death"]
  expect tab.count(css(".chip")) == 1

  // She can still ask for it.
  tab.type(field, "death")
  tab.press("down")
  tab.press("enter")
  expect saved_reader(tab).warnings.keys() == [:death, :death_of_a_lead]
}

test "a theme that she has chosen isn't said not to exist" {
  set_time_limit(120s)
  tab = open_tab("/warnings")
  tab.click("Hide: Gore")
  tab.type(field, "goree")
  expect tab.screen().contains("No theme has that name.")
  tab.type(field, "gore")
  expect not tab.screen().contains("No theme has that name.")
  expect tab.texts(role(:option)) == ["Gore (already chosen)"]
}

// The names of themes, and their first three letters, that fit more than one theme.
fn ambiguous_texts() -> List<Text> {
  texts: List<Text> = Theme.all.flat_map(theme => ["{theme.label}", "{theme.label[..3]}"])
  shared = texts.filter(text => Theme.all.count(it => text_search.contains(it.label, text)) > 1)
  Set.of(shared).keys()
}

test "entering the same text twice chooses one theme, which is the one that it names" {
  set_time_limit(120s)
  tab = open_tab("/warnings")
  for text in ambiguous_texts() {
    tab.store(:local, "reader", none)
    for _ in 0..2 {
      tab.type(field, text)
      tab.press("enter")
    }

    chosen = saved_reader(tab).warnings.keys()
    expect chosen.size == 1
    if Theme.all.first_where(theme => theme.label == text) is some(named) {
      expect chosen == [named]
    }
  }
}

fn flag_death_and_hide_suicide() -> BrowserTab {
  tab = open_tab("/warnings")
  tab.click("Flag: Death")
  tab.click("Hide: Suicide")
  tab
}

test "deleting a typo leaves her warnings on, and a chip's × turns off just its own" {
  set_time_limit(120s)
  tab = flag_death_and_hide_suicide()
  tab.type(field, "x")
  for key in ["backspace", "backspace", "backspace", "delete"] { tab.press(key) }
  expect tab.value(field) == ""
  tab.reload()
  expect tab.attribute("Flag: Death", "aria-pressed") == "true"
  expect tab.attribute("Hide: Suicide", "aria-pressed") == "true"
  tab.click("Remove: Suicide")
  expect saved_reader(tab).warnings.keys() == [:death]
}

const editing_keys: List<Text> = [
  "backspace", "shift+backspace", "ctrl+backspace", "alt+backspace", "meta+backspace",
  "delete", "shift+delete", "ctrl+delete", "ctrl+x", "ctrl+z", "ctrl+a",
  "x", "space", ",", "enter", "escape", "home", "end", "up", "down", "right",
]

test "whatever is in the field, no key that's pressed there changes a warning that's on" {
  set_time_limit(120s)
  tab = flag_death_and_hide_suicide()
  text = each("", "x", "suicide")
  for key in editing_keys {
    tab.type(field, text)
    for _ in 0..3 { tab.press(key) }
    warnings = saved_reader(tab).warnings
    expect (key, warnings.get(:death), warnings.get(:suicide)) == (key, :flag, :hide)
  }
}

test "the keyboard can still reach a chip's × and press it" {
  set_time_limit(120s)
  tab = flag_death_and_hide_suicide()
  tab.press_in(field, "left")
  expect tab.is_focused("Remove: Suicide")
  tab.press(each("enter", "space", "backspace", "delete"))
  expect saved_reader(tab).warnings.keys() == [:death]
}

// What a screen reader is told beside the theme fields.
fn lines(tab: BrowserTab) -> List<Text> {
  tab.texts(css(".field > [role=status]")).filter(line => not line.is_empty())
}

test "a warning that she typed and left is said not to be on, until she returns" {
  set_time_limit(120s)
  tab = open_tab("/warnings")
  tab.type(field, "Infidelity")
  tab.click(css("h1"))
  expect lines(tab) == [`"Infidelity" isn't on. Choose a theme from the list.`]
  expect saved_reader(tab).warnings.is_empty()
  tab.click(field)
  expect lines(tab).is_empty()
  pick(tab, field, "Infidelity")
  tab.click("Find")
  expect tab.texts(css("#matches > li:has(.warned) h3"))
    == ["A Contract for Spring", "The Glass Heiress"]
}

test "a theme that she typed in Avoiding and left is said not to be on, unless it's just spaces" {
  set_time_limit(120s)
  tab = open_tab("/")
  tab.type("Avoiding", "  ")
  tab.press("tab")
  expect lines(tab).is_empty()
  tab.type("Avoiding", "Horror")
  tab.press("tab")
  expect lines(tab) == [`"Horror" isn't on. Choose a theme from the list.`]
  expect matches(tab).size == 24
  tab.click("Avoiding")
  tab.click("Midnight Pojangmacha")
  expect tab.address() == "/series/midnight-pojangmacha"
}
