const junk: List<Text> = ["null", "7", `"death"`, "[]", `{}`, `[["death"]]`]

const bad_bookmarks: List<Text> = junk + [
  `{"episode":"x"}`, `{"episode":0}`, `{"episode":1.5}`, `{"episode":99999999999999999999}`,
  `{"episode":4,"opinion":"adored"}`, `{"episode":4,"episode":5}`,
]

const bad_pairs: List<Text> = junk + [
  `["vampires","seek"]`,
  `["werewolves","hide"]`,
  `["death","blur"]`,
  `["death"]`,
  `[1,2]`,
  `["death",null]`,
]

const bad_themes: List<Text> = bad_pairs.filter(bad => bad != `"death"`) + [`"werewolves"`, "true"]

// Which bad entry goes into a list, and where.
data Damage { kind: u8, place: u8 }

fn damaged(take entries: List<Text>, damages: [Damage], bad: [Text]) -> Text {
  for damage in damages {
    entries.insert(Int(damage.place) % (entries.size + 1), bad[Int(damage.kind) % bad.size])
  }

  entries.join(",")
}

test "bad entries, of any kind and in any place, take no good one with them" (
  reader: Reader,
  in_shelf: List<Damage>,
  in_stances: List<Damage>,
  in_warnings: List<Damage>,
  in_heads_ups: List<Damage>,
) {
  whole = json.parse(json.encode(reader))
  bookmarks = whole.at("shelf").entries().map(it => "{json.quote(it.name)}:{it.value.json()}")
  shelf = damaged(bookmarks, in_shelf, bad_bookmarks.map(bad => "\"encore\":{bad}"))
  stances = damaged(whole.at("stances").items().map(it => it.json()), in_stances, bad_pairs)
  warnings = damaged(whole.at("warnings").items().map(it => it.json()), in_warnings, bad_pairs)
  lists = "\"shelf\":\{{shelf}},\"stances\":[{stances}],\"warnings\":[{warnings}]"
  heads_ups = damaged(whole.at("heads_ups").items().map(it => it.json()), in_heads_ups, bad_themes)
  filters = "\"min_free\":{reader.min_free},\"only_clear\":{reader.only_clear}"
  kept = salvage("\{{filters},\"heads_ups\":[{heads_ups}],{lists}}")

  // Comparing the texts compares the order of her warnings too.
  expect kept.map(it => json.encode(it)) == json.encode(reader)
}

test "a part that can't be read at all takes no other part with it, except what depends on it" (
  reader: Reader,
) {
  (part, expected) = each(
    ("shelf", Reader { ..reader, shelf: Map() }),
    ("stances", Reader { ..reader, stances: Map() }),
    ("warnings", Reader { ..reader, warnings: Map(), heads_ups: Set(), only_clear: false }),
    ("heads_ups", Reader { ..reader, heads_ups: Set(), only_clear: false }),
    ("only_clear", Reader { ..reader, only_clear: false }),
    ("min_free", Reader { ..reader, min_free: 0 }),
  )
  if expected == Reader {} { return }
  for bad in [`"x"`, "-1", "2.5", "null", "true", `[[]]`, `{"a":1}`] {
    if part == "only_clear" and bad == "true" { continue }  // That's a good value there.
    expect salvage(json.merged(json.encode(reader), "\{\"{part}\":{bad}}")) == expected
  }
}

test "an entry that's repeated, or nested very deeply, takes no warning with it" {
  deep = "[".repeat(20_000) + "]".repeat(20_000)
  other = each(`["suicide","hide"]`, deep)
  kept = salvage("\{\"warnings\":[{other},[\"suicide\",\"hide\"]]}")
  expect kept.map(it => it.warnings.keys()) == [:suicide]
}

// With nothing to keep, a save is unreadable only if it has a bad entry and no good one.
expect salvage(each(`{}`, `{"shelf":{}}`, `{"shelg":7}`, `{"shelf":7,"min_free":0}`)) == Reader {}
expect salvage(each(`{"shelf":7}`, `{"shelf":7,"stances":[],"only_clear":false}`)) is none

expect salvage(`{"warnings":[["war","hide"]],"warnings":[]}`).map(it => it.warnings.keys())
  == [:war]

test "a heads-up doesn't outlast its own warning, or turn it on" {
  death = each("", `["death","blur"],`)
  kept = salvage("\{\"warnings\":[{death}[\"war\",\"hide\"]],\"heads_ups\":[\"death\",\"war\"]}")
  expect kept.map(it => (it.warnings.keys(), it.heads_ups.keys())) == ([:war], [:war])
}

test "whichever character of a save is wrong or missing, it's damaged or nothing in it is lost" (
  reader: Reader,
) {
  written = json.encode(reader).into_bytes()
  for at in 0..written.size {
    for slip in ["q", ""] {
      text = copy (concat([written[..at], slip, written[at + 1..]]).utf8() else continue)
      if read_whole(text) is none { continue }
      kept = salvage(text) else panic("a whole save can be read")
      expect json.sort_keys(json.encode(kept)) == json.sort_keys(text)
    }
  }
}

test "what the page writes isn't damaged, until a name is added at its top or in a bookmark" (
  reader: Reader,
  name: Text,
) {
  written = json.encode(reader)
  expect read_whole(written) == reader
  stray = "{json.quote(name + "?")}:1,"
  for opening in [`"shelf":{`, `"episode":`] {
    if opening == `"episode":` and reader.shelf.is_empty() { continue }
    expect read_whole(written.replace(opening, stray + opening)) is none
  }
}
