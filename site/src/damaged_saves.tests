// What the page keeps of a damaged save, and what she's told. salvage.tests has the reading alone.
import test_tabs { BrowserTab, css, open_tab, wait }
import ./browsing { clear_filter, matches, open_with, saved_reader }

with test_tabs

const partly_damaged = """
  \{"shelf":\{"ten-ring":\{"episode":40,"opinion":"loved"},"encore":\{"episode":"x","opinion":"liked"}},
  "stances":[["vampires","seek"]],"warnings":[["werewolves","flag"],["suicide","hide"]],"min_free":0}
  """

const partly_read =
  "Part of what this browser had saved couldn't be read. Check your shelf and your warnings."

fn notices(tab: BrowserTab) -> List<Text> { tab.texts(css("main > .alert")) }

test "a damaged save loses only its bad entries, and she's told until her next change" {
  set_time_limit(120s)
  tab = open_with(partly_damaged, "/")
  expect matches(tab).size == 22 and notices(tab) == [partly_read]
  tab.click("2 left out, and why")
  expect tab.texts(css("#left-out dt")) == ["The Glass Heiress", "Last Train on Line 2"]
  tab.visit("/shelf")
  expect tab.texts(css("article h2")) == ["Ten Ring"] and notices(tab) == [partly_read]
  expect tab.texts(css("article [aria-pressed=true]")) == ["Love it"]
  expect tab.stored(:local, "reader") == partly_damaged

  tab.click("I finished episode 41")
  expect notices(tab).is_empty()
  tab.reload()
  expect notices(tab).is_empty() and tab.is_visible("I finished episode 42")
  expect tab.stored(:local, "reader.unread") == partly_damaged
  tab.click("Warnings")
  expect tab.attribute("Hide: Suicide", "aria-pressed") == "true"
}

test "a tab that missed a damaged save keeps what can be read of it" {
  tab = open_tab("/series/ten-ring")
  tab.click("I finished episode 1")
  wait(1s)
  tab.store(:local, "reader", partly_damaged, is_heard: each(false, true))
  tab.click("Dropped it")
  kept = saved_reader(tab)
  expect kept.progress("ten-ring") == 40 and kept.opinion("ten-ring") == :dropped
  expect kept.warnings.get(:suicide) == :hide
  expect tab.stored(:local, "reader.unread") == partly_damaged
}

test "a change in one tab ends the notice in another, and neither loses what was kept" {
  first = open_with(partly_damaged, "/shelf")
  second = open_tab("/warnings")
  expect notices(second) == [partly_read]
  first.click("I finished episode 41")
  expect notices(second).is_empty()
  second.click("Flag: Gore")
  expect saved_reader(first).warnings.keys() == [:suicide, :gore]
  expect first.is_visible("I finished episode 42")
}

test "a leap that she declines leaves a damaged save and its notice alone" {
  tab = open_with(partly_damaged, "/series/ten-ring")
  tab.type("Last episode read", "100")
  tab.click("Save")
  tab.click("Cancel")
  expect notices(tab) == [partly_read] and tab.stored(:local, "reader") == partly_damaged
}

test "with no room to save, a change still builds on what was kept" {
  tab = open_with(partly_damaged, "/warnings")
  tab.set_storage_full(true)
  tab.click("Flag: Gore")
  tab.click("Flag: War")
  expect tab.texts(css(".on[aria-pressed=true]")) == ["Flag", "Flag", "Hide"]
  expect tab.stored(:local, "reader") == partly_damaged
  tab.set_storage_full(false)
  tab.click("Flag: Abuse")
  expect saved_reader(tab).warnings.keys() == [:suicide, :gore, :war, :abuse]
  expect tab.stored(:local, "reader.unread") == partly_damaged
}

test "if nothing in a save can be read, she's told that it's all gone, and the text is kept" {
  text = each("nonsense", "[]", `{"shelf":7,"warnings":[["werewolves","flag"]],"min_free":"x"}`)
  tab = open_with(text, "/warnings")
  expect notices(tab) == [
    "What this browser had saved couldn't be read, so your shelf is empty and your warnings are off.",
  ]
  tab.click("Flag: Gore")
  expect notices(tab).is_empty() and tab.stored(:local, "reader.unread") == text
}

test "an older save has no heads-ups, and one that can't be read leaves its warning on" {
  set_time_limit(120s)
  tab = open_with(
    `{"shelf":{"royal-taster":{"episode":20,"opinion":"loved"}},"stances":[],"warnings":[["death","flag"]],"min_free":0}`,
    "/shelf",
  )
  expect notices(tab).is_empty() and tab.texts(css(".warned")) == ["Death, somewhere in the run"]
  tab.click("Warnings")
  tab.click("Heads-up: Death")
  tab.visit("/shelf")
  expect notices(tab).is_empty() and tab.texts(css(".warned")) == ["Death coming by episode 30"]

  saved_text = tab.stored(:local, "reader") else panic("she has saved")
  tab.store(:local, "reader", saved_text.replace(`["death"]`, each(`["deth"]`, `"x"`, "null")))
  tab.reload()
  expect notices(tab) == [partly_read]
  expect tab.texts(css(".warned")) == ["Death, somewhere in the run"]
}

test "a filter for clear free episodes that can't be read is off, and her heads-up stays on" {
  set_time_limit(120s)
  text = `{"warnings":[["death","flag"]],"heads_ups":["death"],"only_clear":?}`
  tab = open_with(text.replace("?", each(`"yes"`, "null")), "/")
  expect notices(tab) == [partly_read] and not tab.is_checked(clear_filter)
  expect matches(tab).size == 24
}

const hiding_suicide = `{"shelf":{"encore":{"episode":30,"opinion":"loved"}},"stances":[],"warnings":[["suicide","hide"]],"heads_ups":[],"min_free":0,"only_clear":false}`

test "she's told if a wrong letter has lost her warnings, and her next change keeps the text" {
  set_time_limit(120s)
  text = hiding_suicide.replace("warnings", "warnimgs")
  tab = open_with(text, "/")
  expect notices(tab) == [partly_read] and matches(tab).size == 24
  tab.click("My shelf")
  expect tab.texts(css("article h2")) == ["Encore, Again"]
  expect tab.is_visible("I finished episode 31")
  expect tab.texts(css("article [aria-pressed=true]")) == ["Love it"]
  tab.click("Warnings")
  tab.click("Flag: Abuse")
  expect notices(tab).is_empty() and tab.stored(:local, "reader.unread") == text
  expect saved_reader(tab).warnings.keys() == [:abuse]
}

test "she's told if a wrong letter has lost her shelf or an opinion, and the rest is kept" {
  set_time_limit(120s)
  (right, wrong, episode) = each(("shelf", "shelg", 0), ("opinion", "opinon", 30))
  text = hiding_suicide.replace(right, wrong)
  tab = open_with(text, "/warnings")
  expect notices(tab) == [partly_read] and tab.attribute("Hide: Suicide", "aria-pressed") == "true"
  tab.click("Flag: Abuse")
  expect notices(tab).is_empty() and tab.stored(:local, "reader.unread") == text
  kept = saved_reader(tab)
  expect kept.progress("encore") == episode and kept.opinion("encore") != :loved
}

test "a save that merely lacks a part isn't damaged" {
  set_time_limit(120s)
  older = hiding_suicide.replace(`"heads_ups":[],`, "").replace(`,"only_clear":false`, "")
  tab = open_with(each(older, older.replace(`,"opinion":"loved"`, "")), "/")
  expect notices(tab).is_empty() and matches(tab).size == 22
  tab.click("Avoid Death")
  expect tab.stored(:local, "reader.unread") is none
}

test "a bookmark for a series that isn't in the catalog is kept, and isn't damage" {
  shelf = `"shelf":{"encorr":{"episode":30,"opinion":"loved"}}`
  tab = open_with("\{{shelf}}", "/shelf")
  expect notices(tab).is_empty() and tab.is_visible("Nothing here yet")
  tab.click("Warnings")
  tab.click("Flag: Abuse")
  saved_text = tab.stored(:local, "reader") else panic("she has saved")
  expect saved_text.contains(shelf) and saved_reader(tab).warnings.keys() == [:abuse]
  expect tab.stored(:local, "reader.unread") is none
}
