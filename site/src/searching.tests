// The search, on the real catalog, since it's the blurbs that could mislead it.
import ./catalog
import ./cover_art { art_for }
import ./made_up { story }
import ./outline { covers }
import ./reader { Reader }
import ./recommend { recommend }
import ./series { Series }
import ./themes { Theme }

fn found_by(
  search: Str,
  reader: Reader = Reader {},
  stories: [Series] = catalog.all(),
) -> List<Text> {
  results = recommend(reader.survey(stories), reader, search, :title)
  picks = results.matches + results.near_misses + results.left_out
  picks.map(pick => pick.glimpse.listing.id).sorted()
}

test "every theme's name finds just the series that she knows to have it, or that are named for it" {
  var reader = Reader {}
  episode = each(0, 30, 200)
  for one in catalog.all() { reader.read_to(one.listing.id, episode) }
  for theme in Theme.all {
    expected = reader.survey(catalog.all()).filter(glimpse => {
      glimpse.tags.any(tag => covers(theme, tag.theme))
        or glimpse.listing.title.lower_ascii().contains(theme.label.lower_ascii())
    })

    ids = expected.map(glimpse => glimpse.listing.id).sorted()
    for name in ["{theme.label}", theme.label.upper_ascii(), theme.label.lower_ascii()] {
      expect (name, found_by(name, reader)) == (name, ids)
    }
  }
}

test "a theme's name finds a title that has it, but not a warning or a tag that's ahead of her" {
  stories = [
    story("My second LIFE", []),
    story("Life, Second", []),
    story("Late", [(:regression, 4)]),
  ]
  var reader = Reader {}
  reader.add_warning(:second_life)
  expect found_by("Second life", reader, stories) == ["My second LIFE"]
}

test "commas and spaces, between the words or round them, make no difference" {
  words: List<Text> = each(["second", "life"], ["ghosts", "food"], ["school"], ["강릉", "편지"], [])
  plain = found_by(words.join(" "))
  for between in [",", ", ", "   ", " ,, "] {
    for edge in ["", " ", ",", " , ,"] {
      search = "{edge}{words.join(between)}{edge}"
      expect (search, found_by(search)) == (search, plain)
    }
  }
}

test "every series is found by its title, in English and as it's on the cover" {
  for one in catalog.all() {
    art = art_for(one.listing.id) else panic("every series has a cover")
    expect found_by(one.listing.title).has(one.listing.id)
    expect found_by(art.korean_title) == [one.listing.id]
  }
}
