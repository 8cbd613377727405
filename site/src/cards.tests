import test_tabs { css }
import ./browsing { between_bars, open_on_phone, pick, watch_for }

with test_tabs

test "a phone can be scrolled to show the first two cards whole, with nothing dropped" {
  set_time_limit(120s)
  tab = open_on_phone()
  pick(tab, "Looking for", "Comedy")
  (top, bottom) = between_bars(tab)
  tab.scroll_by(css("html"), 0.0, tab.bounding_boxes(css("#matches > li"))[0].y - top - 1.0)
  cards = tab.bounding_boxes(css("#matches > li"))
  expect top <= cards[0].y and cards[1].y + cards[1].height <= bottom

  // Each cover keeps its shape, so none of its lettering is cut off.
  covers = tab.bounding_boxes(css("#matches .cover"))
  expect covers.size == 9 and covers.all(it => (it.width - 1.5 * it.height).abs() < 1.0)
  words = tab.texts(css("#matches > li"))
  tab.resize(1280, 800)
  expect tab.texts(css("#matches > li")) == words
}

test "any two cards in a row fit a phone, even with a heads-up for each sensitive family" {
  set_time_limit(120s)
  tab = open_on_phone()
  watch_for(tab, ["Violence", "Death", "Abuse", "Illness"])
  tab.click("Find")
  (top, bottom) = between_bars(tab)
  cards = tab.bounding_boxes(css("#matches > li"))
  expect cards.size == 24 and not tab.overflows_horizontally(css("#matches > li"))
  for i in 1..cards.size {
    expect cards[i].y + cards[i].height - cards[i - 1].y <= bottom - top
  }
}
