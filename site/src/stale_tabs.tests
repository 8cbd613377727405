// A tab can miss another's save, as when it's frozen, and so draw controls that are out of date.
import json
import test_tabs { BrowserTab, css, open_tab, wait }
import ./browsing {
  clear_filter, pick, read_to, save_unheard, saved_reader, timeline, warnings_field,
}
import ./reader { Reader, Response, Stance }
import ./series { Progress }

with test_tabs

// Has the tab draw one reader while another is saved.
fn fall_behind(tab: BrowserTab, drawn: Reader, newer: Reader) {
  tab.store(:local, "reader", json.encode(drawn))
  wait(1s)
  save_unheard(tab, newer)
}

fn read_as_far_as(episode: Progress) -> Reader {
  var made = Reader {}
  made.read_to("ninth-tail", episode)
  made
}

fn with_stance(stance: Stance?) -> Reader {
  var made = Reader {}
  if stance is some(taken) { made.stances[:violence] = taken }
  made
}

fn with_warning(response: Response?) -> Reader {
  var made = Reader {}
  made.set_warning(:betrayal, response)
  made
}

test "finishing episode 1 in a tab that missed her reading on doesn't lose her place" {
  tab = open_tab("/series/ninth-tail")
  save_unheard(tab, read_as_far_as(77))
  tab.click("I finished episode 1")
  expect saved_reader(tab).progress("ninth-tail") == 77
  expect tab.is_visible("I finished episode 78")
}

test "a tab that missed her moving the bookmark back asks before it leaps" {
  tab = open_tab("/series/ninth-tail")
  read_to(tab, "ninth-tail", 77)
  save_unheard(tab, Reader {})
  tab.type("Last episode read", "78")
  tab.click(each("Save", "I finished episode 78"))
  expect tab.is_visible("Have you read up to episode 78?")
  tab.press("escape")
  expect timeline(tab) == ["Gumiho", "Comedy", "Office romance"]
}

test "a tab that missed a new warning doesn't save over it" {
  tab = open_tab("/series/cat-landlord")
  var newer = Reader {}
  newer.add_warning(:death)
  save_unheard(tab, newer)
  tab.click("I finished episode 1")
  tab.reload()
  expect tab.texts(css(".about .warned")) == ["Death, somewhere in the run"]
}

test "avoiding a theme in a tab that missed her avoiding it doesn't let it back in" {
  set_time_limit(120s)
  tab = open_tab("/")
  save_unheard(tab, with_stance(:avoid))
  tab.click("Avoid Violence")
  expect saved_reader(tab).themes_to(:avoid) == [:violence]
  expect tab.is_visible("23 series for you")
}

test "whatever a tab missed, finishing an episode leaves her at least that far, and no further back" {
  set_time_limit(120s)
  tab = open_tab(each("/series/ninth-tail", "/shelf"))
  for drawn in [1, 9] {
    for newer in [0, 1, 2, 9, 10, 11, 112] {
      fall_behind(tab, read_as_far_as(drawn), read_as_far_as(newer))
      tab.click("I finished episode {drawn + 1}")
      expect saved_reader(tab) == read_as_far_as(max(newer, drawn + 1))
    }
  }
}

test "whatever a tab missed, a control for seeking or avoiding does what it was drawn to do" {
  set_time_limit(120s)
  (stance, button, field) = each(
    (Stance.seek, "Look for Violence", "Looking for"),
    (Stance.avoid, "Avoid Violence", "Avoiding"),
  )
  is_by_tree = each(true, false)
  stances: List<Stance?> = [none, :seek, :avoid]
  tab = open_tab("/?search=hanyang")
  for drawn in stances {
    for newer in stances {
      fall_behind(tab, with_stance(drawn), with_stance(newer))
      is_giving_up = drawn == stance
      if is_by_tree {
        tab.click(button)
      } else if is_giving_up {
        tab.click("Remove: Violence")
      } else {
        pick(tab, field, "Violence")
      }

      expected: Stance? = if not is_giving_up {
        stance
      } else if newer != stance {
        newer
      } else {
        none
      }

      expect saved_reader(tab) == with_stance(expected)
    }
  }
}

test "whatever a tab missed, a control for a warning does what it was drawn to do" {
  set_time_limit(120s)
  responses: List<Response?> = [none, :flag, :hide]
  buttons: List<(Text, Response?)> = [
    ("Off", none), ("Flag", :flag), ("Hide", :hide), ("Remove", none),
  ]
  tab = open_tab("/warnings")
  for newer in responses {
    fall_behind(tab, with_warning(none), with_warning(newer))
    pick(tab, warnings_field, "Betrayal")
    expect saved_reader(tab) == with_warning(newer else :flag)
    for (button, expected) in buttons {
      fall_behind(tab, with_warning(:flag), with_warning(newer))
      tab.click("{button}: Betrayal")
      expect saved_reader(tab) == with_warning(expected)
    }
  }
}

fn with_heads_up(response: Response) -> Reader {
  var made = with_warning(response)
  made.set_heads_up(:betrayal, true)
  made
}

test "whatever a tab missed, a heads-up's switch does what it was drawn to do" {
  set_time_limit(120s)
  tab = open_tab("/warnings")
  for newer in [with_warning(none), with_warning(:hide), with_heads_up(:hide)] {
    response = copy newer.warnings.get(:betrayal)
    fall_behind(tab, with_warning(:flag), newer)
    tab.click("Heads-up: Betrayal")
    expect saved_reader(tab) == with_heads_up(response else :flag)
    fall_behind(tab, with_heads_up(:flag), newer)
    tab.click("Heads-up: Betrayal")
    expect saved_reader(tab) == with_warning(response)
  }
}

test "a tab that missed her last heads-up going can't leave its filter on" {
  set_time_limit(120s)
  tab = open_tab("/?search=hanyang")
  fall_behind(tab, with_heads_up(:flag), with_warning(:flag))
  tab.click(clear_filter)
  expect saved_reader(tab) == with_warning(:flag) and not tab.is_visible(clear_filter)
}
