// Steps and questions that the page tests share.
//
// Many page tests begin with `set_time_limit(120s)`. A run otherwise gets 30 seconds, and one that
// takes many steps or draws all of Find can come near that on a slow or busy machine. Stet wants
// the line in the test itself, with a literal, so it can't be shared from here.
import json
import test_tabs { BrowserTab, css, open_blank_tab, role }
import ./reader { Reader }

pub const clear_filter = "Only if the free episodes are clear"
pub const warnings_field = "Any theme can be a warning"

// Opens the page in a browser that has this text saved.
pub fn open_with(saved_text: Str, address: Str) -> BrowserTab {
  tab = open_blank_tab()
  tab.store(:local, "reader", saved_text)
  tab.visit(address)
  tab
}

// Saves a reader as another tab would, but this one misses it, as it does when it's frozen.
pub fn save_unheard(tab: BrowserTab, newer: Reader) {
  tab.store(:local, "reader", json.encode(newer), is_heard: false)
}

pub fn matches(tab: BrowserTab) -> List<Text> { tab.texts(css("#matches h3")) }

pub fn on_card(tab: BrowserTab, id: Str, part: Str) -> List<Text> {
  tab.texts(css("[data-series={id}] {part}"))
}

pub fn pick(tab: BrowserTab, field: Str, theme: Str) {
  tab.type(field, theme)
  tab.click(role(:option, theme))
  tab.press("escape")
}

// The number beside a theme in the tree.
pub fn count_of(tab: BrowserTab, theme: Str) -> Text { tab.texts(css("[data-theme={theme}]"))[0] }

// Leaves the tab on the series' page.
pub fn read_to(tab: BrowserTab, id: Str, episode: Int) {
  tab.visit("/series/{id}")
  tab.type("Last episode read", "{episode}")
  tab.click("Save")
  if tab.is_visible("Yes, I have") { tab.click("Yes, I have") }
}

pub fn timeline(tab: BrowserTab) -> List<Text> { tab.texts(css(".timeline b")) }

// Flags each theme and turns on its heads-up. Leaves the tab on the Warnings screen.
pub fn watch_for(tab: BrowserTab, themes: [Str]) {
  tab.visit("/warnings")
  for theme in themes {
    tab.click("Flag: {theme}")
    tab.click("Heads-up: {theme}")
  }
}

// Starts from an empty shelf.
pub fn accept_samples(tab: BrowserTab) {
  tab.click("Pretend I've begun three")
  tab.click("Add them")
}

pub fn saved_reader(tab: BrowserTab) -> Reader {
  json.decode<Reader>(tab.stored(:local, "reader") else "\{}")
}

pub fn open_on_phone() -> BrowserTab {
  tab = open_blank_tab()
  tab.add_touch_screen()
  tab.resize(390, 800)
  tab.visit("/")
  tab
}

// The top and bottom of what the phone's two bars leave in view.
pub fn between_bars(tab: BrowserTab) -> (F64, F64) {
  header = tab.bounding_box(css(".shell > header"))
  (header.y + header.height, tab.bounding_box(css(".shell nav")).y)
}
