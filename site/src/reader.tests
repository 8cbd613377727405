import ./made_up { story }

test "moving a bookmark keeps her opinion, and moving it to 0 clears both" {
  var reader = Reader {}
  reader.shelf["a"] = Bookmark { episode: 5, opinion: :loved }
  reader.read_to("a", 9)
  expect reader.shelf.get("a") == Bookmark { episode: 9, opinion: :loved }
  reader.read_to("a", 0)
  expect reader.shelf.is_empty()
}

test "progress in one series opens nothing in another" {
  var reader = Reader {}
  reader.read_to("a", 20)
  glimpses = reader.survey([story("a", [(:betrayal, 9)]), story("b", [(:betrayal, 9)])])
  expect glimpses.map(glimpse => glimpse.has(:betrayal)) == [true, false]
}

test "a reader is loaded as she was saved" (reader: Reader) {
  expect json.try_decode<Reader>(json.encode(reader)) == reader
}

test "the filter for clear free episodes lasts until her last heads-up goes" {
  var reader = Reader {}
  for theme in [Theme.death, Theme.abuse] { reader.set_heads_up(theme, true) }
  reader.set_only_clear(true)
  reader.set_warning(:death, none)
  reader.set_heads_up(:death, false)
  expect reader.only_clear
  reader.set_heads_up(:abuse, false)
  expect not reader.only_clear
}
