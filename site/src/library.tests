// A tab can miss another's save, as when it's frozen, and so draw controls that are out of date.
import json
import test_tabs { BrowserTab, open_tab }
import ./browsing { pick, saved_reader }

with test_tabs

fn save_unheard(tab: BrowserTab, newer: Reader) {
  tab.store(:local, "reader", json.encode(newer), is_heard: false)
}

fn read_as_far_as(episode: Progress) -> Reader {
  var made = Reader {}
  made.read_to("ninth-tail", episode)
  made
}

fn with_stance(stance: Stance?) -> Reader {
  var made = Reader {}
  if stance is some(taken) { made.stances[:violence] = taken }
  made
}

fn with_warning(response: Response?) -> Reader {
  var made = Reader {}
  made.set_warning(:betrayal, response)
  made
}

test "finishing episode 1 in a tab that missed her reading on doesn't lose her place" {
  tab = open_tab("/series/ninth-tail")
  save_unheard(tab, read_as_far_as(77))
  tab.click("I finished episode 1")
  expect saved_reader(tab).progress("ninth-tail") == 77
  expect tab.is_visible("I finished episode 78")
}

test "avoiding a theme in a tab that missed her avoiding it doesn't let it back in" {
  set_time_limit(120s)
  tab = open_tab("/")
  save_unheard(tab, with_stance(:avoid))
  tab.click("Avoid Violence")
  expect saved_reader(tab).themes_to(:avoid) == [:violence]
  expect tab.is_visible("23 series for you")
}

test "adding a warning in a tab that missed her hiding it doesn't turn Hide into Flag" {
  set_time_limit(120s)
  tab = open_tab("/warnings")
  save_unheard(tab, with_warning(:hide))
  pick(tab, "Any theme can be a warning", "Betrayal")
  expect saved_reader(tab).warnings.get(:betrayal) == :hide
}
