// Reads as much as it can of a save, which may be damaged.
import json
import ./reader { Bookmark, Reader, Response, Stance }
import ./themes { Theme }

// Returns none if the save is damaged, as it is if it has a name that the page never writes.
pub fn read_whole(text: Str) -> Reader? {
  json.decode_strict<Reader>(text) catch _ { return none }
}

// Returns none if nothing can be read.
pub fn salvage(text: Str) -> Reader? {
  // This skips a name that it doesn't know, and makes no guess at what was meant.
  if json.try_decode<Reader>(text) is some(known) { return known }

  options = json.Options { allow_duplicates: true, keep_deeper_raw: true }
  save = json.parse_with(text, options) catch _ { return none }
  var kept = Reader {}, heads_ups = List<Theme>(), only_clear = false, has_min_free = false
  for part in try save.root().as_object() {
    match part.name {
      "shelf" => for entry in part.value.as_object() else json.no_members {
        kept.shelf[entry.name] = entry.value.decode<Bookmark>() catch _ { continue }
      }
      "stances" => for (theme, name) in pairs_in(part.value) {
        kept.stances[theme] = Stance.from_name(name) else continue
      }
      "warnings" => for (theme, name) in pairs_in(part.value) {
        kept.warnings[theme] = Response.from_name(name) else continue
      }
      "heads_ups" => for entry in part.value.as_list() else continue {
        heads_ups.push(entry.decode<Theme>() catch _ { continue })
      }
      "min_free" => {
        kept.min_free = part.value.decode<Size>() catch _ { continue }
        has_min_free = true
      }
      "only_clear" => only_clear = part.value.decode<Bool>() catch _ { continue }
      else => {}
    }
  }

  // These depend on her warnings, which may have come later in the text.
  for theme in heads_ups {
    if kept.warnings.has(theme) { kept.set_heads_up(theme, true) }
  }

  kept.set_only_clear(only_clear)
  if has_min_free or kept != Reader {} { kept } else { none }
}

// The entries of a list that begin with a theme and a word, such as ["suicide","hide"].
fn pairs_in(list: json.Node) -> List<(Theme, Text)> {
  entries = list.as_list() else return []
  entries.filter_map(entry => {
    (try Theme.from_name(try entry.item(0).as_text()), copy try entry.item(1).as_text())
  })
}
