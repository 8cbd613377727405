import test_tabs { BoundingBox, BrowserTab, css, open_tab, role }
import ./browsing { matches, open_on_phone, pick, saved_reader, warnings_field }

with test_tabs

test "naming a warning that's on already doesn't opt her into a narrower one" {
  set_time_limit(120s)
  tab = open_tab("/warnings")
  tab.click("Flag: Death")
  tab.type(warnings_field, "death")
  tab.press("enter")
  expect tab.texts(css("[data-warning=death_of_a_lead] small")) == ["Covered by Death"]
  expect tab.count(css(".chip")) == 1

  // She can still ask for it.
  tab.type(warnings_field, "death")
  tab.press("down")
  tab.press("enter")
  expect saved_reader(tab).warnings.keys() == [:death, :death_of_a_lead]
}

test "a theme that she has chosen isn't said not to exist" {
  set_time_limit(120s)
  tab = open_tab("/warnings")
  tab.click("Hide: Gore")
  tab.type(warnings_field, "goree")
  expect tab.screen().contains("No theme has that name.")
  tab.type(warnings_field, "gore")
  expect not tab.screen().contains("No theme has that name.")
  expect tab.texts(role(:option)) == ["Gore (already chosen)"]
}

// The names of themes, and their first three letters, that fit more than one theme.
fn ambiguous_texts() -> List<Text> {
  texts: List<Text> = Theme.all.flat_map(theme => ["{theme.label}", "{theme.label[..3]}"])
  shared = texts.filter(text => Theme.all.count(it => text_search.contains(it.label, text)) > 1)
  Set.of(shared).keys()
}

test "entering the same text twice chooses one theme, which is the one that it names" {
  set_time_limit(120s)
  tab = open_tab("/warnings")
  for text in ambiguous_texts() {
    tab.store(:local, "reader", none)
    for _ in 0..2 {
      tab.type(warnings_field, text)
      tab.press("enter")
    }

    chosen = saved_reader(tab).warnings.keys()
    expect chosen.size == 1
    if Theme.all.first_where(theme => theme.label == text) is some(named) {
      expect chosen == [named]
    }
  }
}

fn flag_death_and_hide_suicide() -> BrowserTab {
  tab = open_tab("/warnings")
  tab.click("Flag: Death")
  tab.click("Hide: Suicide")
  tab
}

test "deleting a typo leaves her warnings on, and a chip's × turns off just its own" {
  set_time_limit(120s)
  tab = flag_death_and_hide_suicide()
  tab.type(warnings_field, "x")
  for key in ["backspace", "backspace", "backspace", "delete"] { tab.press(key) }
  expect tab.value(warnings_field) == ""
  tab.reload()
  expect tab.attribute("Flag: Death", "aria-pressed") == "true"
  expect tab.attribute("Hide: Suicide", "aria-pressed") == "true"
  tab.click("Remove: Suicide")
  expect saved_reader(tab).warnings.keys() == [:death]
}

const editing_keys: List<Text> = [
  "backspace", "shift+backspace", "ctrl+backspace", "alt+backspace", "meta+backspace",
  "delete", "shift+delete", "ctrl+delete", "ctrl+x", "ctrl+z", "ctrl+a",
  "x", "space", ",", "enter", "escape", "home", "end", "up", "down", "right",
]

test "whatever is in the field, no key that's pressed there changes a warning that's on" {
  set_time_limit(120s)
  tab = flag_death_and_hide_suicide()
  text = each("", "x", "suicide")
  for key in editing_keys {
    tab.type(warnings_field, text)
    for _ in 0..3 { tab.press(key) }
    warnings = saved_reader(tab).warnings
    expect (key, warnings.get(:death), warnings.get(:suicide)) == (key, :flag, :hide)
  }
}

test "the keyboard can still reach a chip's × and press it" {
  set_time_limit(120s)
  tab = flag_death_and_hide_suicide()
  tab.press_in(warnings_field, "left")
  expect tab.is_focused("Remove: Suicide")
  tab.press(each("enter", "space", "backspace", "delete"))
  expect saved_reader(tab).warnings.keys() == [:death]
}

// What a screen reader is told beside the theme fields.
fn lines(tab: BrowserTab) -> List<Text> {
  tab.texts(css(".field > [role=status]")).filter(line => not line.is_empty())
}

test "a warning that she typed and left is said not to be on, until she returns" {
  set_time_limit(120s)
  tab = open_tab("/warnings")
  tab.type(warnings_field, "Infidelity")
  tab.click(css("h1"))
  expect lines(tab) == [`"Infidelity" isn't on. Choose a theme from the list.`]
  expect saved_reader(tab).warnings.is_empty()
  tab.click(warnings_field)
  expect lines(tab).is_empty()
  pick(tab, warnings_field, "Infidelity")
  tab.click("Find")
  expect tab.texts(css("#matches > li:has(.warned) h3"))
    == ["A Contract for Spring", "The Glass Heiress"]
}

test "a theme that she typed in Avoiding and left is said not to be on, unless it's just spaces" {
  set_time_limit(120s)
  tab = open_tab("/")
  tab.type("Avoiding", "  ")
  tab.press("tab")
  expect lines(tab).is_empty()
  tab.type("Avoiding", "Horror")
  tab.press("tab")
  expect lines(tab) == [`"Horror" isn't on. Choose a theme from the list.`]
  expect matches(tab).size == 24
  tab.click("Avoiding")
  tab.click("Midnight Pojangmacha")
  expect tab.address() == "/series/midnight-pojangmacha"
}

// The search keeps Find short, and so quick to draw.
table Picker | label: Str     | address: Str {
  seek       | "Looking for"  | "/?search=hanyang"
  avoid      | "Avoiding"     | "/?search=hanyang"
  warn       | warnings_field | "/warnings"
}

type Exit = tab_key | shift_tab | click_elsewhere | escape_and_tab

fn point_at_nothing(tab: BrowserTab) { tab.point_at(css(".shell > header"), 2.0, 2.0) }

fn leave(tab: BrowserTab, exit: Exit) {
  match exit {
    :tab_key => tab.press("tab")
    :shift_tab => tab.press("shift+tab")
    :click_elsewhere => {
      point_at_nothing(tab)
      tab.pointer_down()
      tab.pointer_up()
    }
    :escape_and_tab => for key in ["escape", "tab"] { tab.press(key) }
  }
}

// What's typed, and how it's quoted. With Gore on, only its whole name isn't a false promise.
const leftovers: List<(Text, Text?)> = [
  ("Horror", "Horror"),
  ("  love tri ", "love tri"),
  ("Gore, war", "Gore, war"),
  ("gor", "gor"),
  ("<b>공포", "<b>공포"),
  ("\u{3000}x\u{a0}", "x"),
  (" gORE ", none),
  (" \u{3000}", none),
  ("", none),
]

test "however she leaves a field, nothing is chosen, and she's told of any text that isn't on" {
  set_time_limit(120s)
  picker = each(Picker.all)
  tab = open_tab(picker.address)
  pick(tab, picker.label, "Gore")
  before = saved_reader(tab)
  for (text, quoted) in leftovers {
    var expected = List<Text>()
    if quoted is some(words) {
      expected.push("\"{words}\" isn't on. Choose a theme from the list.")
    }

    for exit in Exit.all {
      tab.type(picker.label, text)

      // A screen reader misses a region that's drawn along with its words.
      expect tab.count(css(".picker-{picker.name} > [role=status]")) == 1 and lines(tab).is_empty()
      leave(tab, exit)
      expect (text, exit, lines(tab)) == (text, exit, expected)
      expect saved_reader(tab) == before
    }
  }
}

fn places(tab: BrowserTab) -> List<BoundingBox> {
  tab.bounding_boxes(css("main :is(a, input, select, .panel, button:not([role=option]))"))
}

// The pointer is aimed first, since the test's browser may scroll to aim it.
fn click_and_expect_no_shift(tab: BrowserTab) {
  aimed_at = places(tab)
  tab.pointer_down()
  expect places(tab) == aimed_at
  tab.pointer_up()
  expect places(tab) == aimed_at
}

test "the line's coming and going moves nothing and covers nothing, however long it is" {
  set_time_limit(120s)
  picker = each(Picker.all)
  tab = open_on_phone()
  tab.visit(picker.address)
  for width in [390, 1280] {
    tab.resize(width, 800)
    for text in ["Horror", "w".repeat(60)] {
      tab.type(picker.label, text)
      point_at_nothing(tab)
      click_and_expect_no_shift(tab)
      expect lines(tab).size == 1 and not tab.overflows_horizontally(css("html"))
      line = tab.bounding_box(css(".picker-{picker.name} > [role=status]"))
      controls = tab.bounding_boxes(css("main :is(a, input, select, label, button)"))
      expect not controls.any(control => control.overlaps(line))
      tab.hover(picker.label)
      click_and_expect_no_shift(tab)
      expect lines(tab).is_empty()
    }
  }
}

test "each field's hint is an example that can be entered" {
  set_time_limit(120s)
  picker = each(Picker.all)
  tab = open_tab(picker.address)
  hint = tab.attribute(picker.label, "placeholder") else panic("an empty field has a hint")
  example = hint.strip_prefix("e.g. ") else hint
  tab.type(picker.label, example)
  tab.press("enter")
  expect tab.texts(css(".chip")).size == 1 and tab.is_visible("Remove: {example}")
}

test "Enter in an empty field chooses nothing" {
  set_time_limit(120s)
  picker = each(Picker.all)
  tab = open_tab(picker.address)
  tab.click(picker.label)
  tab.press("enter")
  expect tab.texts(css(".chip")) == []
}

test "Enter after an erased typo, or after a theme's name, turns on no other warning" {
  set_time_limit(120s)
  tab = open_tab("/warnings")
  tab.type(warnings_field, "x")
  for key in ["backspace", "enter"] { tab.press(key) }
  expect saved_reader(tab).warnings.keys() == []
  tab.type(warnings_field, "Death")
  for _ in 0..2 { tab.press("enter") }
  expect saved_reader(tab).warnings.keys() == [:death]
}

test "the arrow keys and Enter still choose a theme in an empty field" {
  set_time_limit(120s)
  tab = open_tab("/")
  tab.click("Avoiding")
  for _ in Theme.all {
    if tab.texts(css("[role=option][aria-selected=true]")) == ["Fantasy"] { break }
    tab.press("down")
  }

  tab.press("enter")
  expect saved_reader(tab).stances.keys() == [:fantasy]
  expect saved_reader(tab).themes_to(:avoid) == [:fantasy]
}

test "Page Down in an empty field moves to a theme, which Enter then chooses" {
  tab = open_tab("/warnings")
  tab.click(warnings_field)
  tab.press("pagedown")
  marked = tab.texts(css("[role=option][aria-selected=true]"))
  theme = Theme.all.first_where(it => marked == [it.label]) else panic("no theme is marked")
  tab.press("enter")
  warnings = saved_reader(tab).warnings
  expect warnings.keys() == [theme] and warnings.get(theme) == :flag
}

// What she can do in a field without naming a theme.
type Fidget = click | erase_a_name | spaces | hover | escape | leave_and_return | down | up

// Returns whether she has now moved to a theme with the arrow keys.
fn fidget(tab: BrowserTab, step: Fidget, had_moved: Bool) -> Bool {
  match step {
    :click => tab.click(warnings_field)
    :erase_a_name => {
      tab.type(warnings_field, "War")
      for _ in 0..3 { tab.press("backspace") }
    }
    :spaces => tab.type(warnings_field, " \u{3000}")
    :hover => if tab.is_visible(role(:option, "Fantasy")) { tab.hover(role(:option, "Fantasy")) }
    :escape | :down | :up => tab.press_in(warnings_field, step.name)
    :leave_and_return => {
      tab.press_in(warnings_field, "tab")
      tab.click(warnings_field)
    }
  }

  step is :down | :up or (had_moved and step is :click | :hover)
}

test "with no text, Enter turns on only a warning that she has moved to with the arrow keys" {
  set_time_limit(120s)
  tab = open_tab("/warnings")
  first = each(Fidget.all)
  for second in Fidget.all {
    has_moved = fidget(tab, second, fidget(tab, first, false))
    marked = tab.texts(css("[role=option][aria-selected=true]"))
    tab.press_in(warnings_field, "enter")
    expected = Theme.all.filter(theme => has_moved and marked.has(theme.label))
    expect (second, saved_reader(tab).warnings.keys()) == (second, expected)
    tab.store(:local, "reader", none)
  }
}
