// Answers two questions about the text of a save: whether it's damaged, and what can be kept of it.
import json
import ./reader { Bookmark, Reader, Response, Stance }
import ./themes { Theme }

// Takes a save only as the page writes one, though it may lack a part. Any other is damaged, and
// gives none, even if its only fault is a stray name.
pub fn read_whole(text: Str) -> Reader? {
  json.decode_strict<Reader>(text) catch _ { return none }
}

// Keeps all that it can of a save, whole or damaged. Returns none if nothing can be read.
pub fn salvage(text: Str) -> Reader? {
  if read_known_names(text) is some(reader) { reader } else { read_good_entries(text) }
}

// Skips a name that the page never writes, with no guess at what was meant, but gives up at one bad
// entry. It goes first because it can tell a save that's merely empty from one that's all lost.
fn read_known_names(text: Str) -> Reader? { json.try_decode<Reader>(text) }

// Goes an entry at a time, and skips the bad ones too. Returns none if that leaves nothing.
fn read_good_entries(text: Str) -> Reader? {
  options = json.Options { allow_duplicates: true, keep_deeper_raw: true }
  save = json.parse_with(text, options) catch _ { return none }
  var kept = Reader {}, heads_ups = List<Theme>(), only_clear = false
  var min_free: Size? = none
  for part in try save.root().as_object() {
    match part.name {
      "shelf" => for entry in part.value.as_object() else json.no_members {
        kept.shelf[entry.name] = entry.value.decode<Bookmark>() catch _ { continue }
      }
      "stances" => for (theme, name) in pairs_in(part.value) {
        kept.stances[theme] = Stance.from_name(name) else continue
      }
      "warnings" => for (theme, name) in pairs_in(part.value) {
        kept.warnings[theme] = Response.from_name(name) else continue
      }
      "heads_ups" => for entry in part.value.as_list() else continue {
        heads_ups.push(entry.decode<Theme>() catch _ { continue })
      }
      "min_free" => min_free = part.value.decode<Size>() catch _ { continue }
      "only_clear" => only_clear = part.value.decode<Bool>() catch _ { continue }
      else => {}
    }
  }

  // These depend on her warnings, which may have come later in the text.
  for theme in heads_ups {
    if kept.warnings.has(theme) { kept.set_heads_up(theme, true) }
  }

  kept.set_only_clear(only_clear)

  // A number of free episodes counts as something read even if it's 0, which a new reader has too.
  if min_free is some(count) { return Reader { ..kept, min_free: count } }
  if kept == Reader {} { none } else { kept }
}

// The entries of a list that begin with a theme and a word, such as ["suicide","hide"].
fn pairs_in(list: json.Node) -> List<(Theme, Text)> {
  entries = list.as_list() else return []
  entries.filter_map(entry => {
    (try Theme.from_name(try entry.item(0).as_text()), copy try entry.item(1).as_text())
  })
}
