// Steps and questions that the page tests share.
import test_tabs { BrowserTab, css }

pub fn matches(tab: BrowserTab) -> List<Text> { tab.texts(css("#matches h3")) }

pub fn on_card(tab: BrowserTab, id: Str, part: Str) -> List<Text> {
  tab.texts(css("[data-series={id}] {part}"))
}
