import ./made_up { story }
import ./outline { covers }
import ./reader { Bookmark }
import ./series { Episode }

fn catalog() -> List<Series> {
  [
    story("Office", [(:workplace, 1), (:bullying, 2), (:ghosts, 30)], episodes: 50, free: 5),
    story("The Fox", [(:gumiho, 1), (:food, 2)], episodes: 20, free: 12),
    story("Haunting", [(:ghosts, 1), (:bullying, 1)], episodes: 30, free: 8),
    story("Diner", [(:ghosts, 1), (:food, 1), (:workplace, 9)], episodes: 35, free: 14),
  ]
}

fn results(reader: Reader, search: Str = "", order: Order = :best_match) -> Results {
  recommend(reader.survey(catalog()), reader, search, order)
}

fn titles(picks: [Pick]) -> List<Text> { picks.map(pick => pick.glimpse.listing.title) }

test "a match has all that she seeks, and a near miss has some" {
  var reader = Reader {}
  reader.stances[:supernatural] = :seek
  reader.stances[:food] = :seek
  expect titles(results(reader).matches) == ["The Fox", "Diner"]
  expect titles(results(reader).near_misses) == ["Haunting"]
  expect titles(results(reader).left_out) == ["Office"]
}

test "a warning doesn't count as finding a theme" {
  var reader = Reader {}
  reader.stances[:ghosts] = :seek
  reader.warnings[:ghosts] = :flag
  expect titles(results(reader).matches) == ["Haunting", "Diner"]
}

test "a closer theme ranks higher, and a sensitive one counts for nothing" {
  var reader = Reader {}
  reader.read_to("Haunting", 5)
  expect titles(results(reader).matches) == ["Diner", "The Fox", "Office", "Haunting"]
  expect results(reader).matches.map(pick => pick.likenesses.sum(it => it.points())) == [3, 2, 0, 0]
}

test "love counts three times over, and a dropped series not at all" {
  var reader = Reader {}
  reader.shelf["Haunting"] = Bookmark { episode: 5, opinion: :loved }
  reader.shelf["The Fox"] = Bookmark { episode: 5 }
  reader.shelf["Office"] = Bookmark { episode: 5, opinion: :dropped }
  diner = results(reader).matches[0]
  expect diner.likenesses.map(it => "{it.title} {it.points()}") == ["Haunting 9", "The Fox 4"]
  expect taste.narrowest(diner.likenesses[1].shared) == [:supernatural, :food]
}

test "the other orders go by her bookmark, and a title's The is skipped" {
  var reader = Reader {}
  reader.read_to("Diner", 8)
  expect titles(results(reader, order: :most_free).matches)
    == ["The Fox", "Haunting", "Diner", "Office"]
  expect titles(results(reader, order: :shortest).matches)
    == ["The Fox", "Diner", "Haunting", "Office"]
  expect titles(results(reader, order: :title).matches)
    == ["Diner", "The Fox", "Haunting", "Office"]
}

test "a search finds only the themes that she has reached" {
  var reader = Reader {}
  expect titles(results(reader, search: " GHOST ").matches) == ["Haunting", "Diner"]
  expect results(reader, search: "ghost").left_out.is_empty()
  reader.read_to("Office", 30)
  expect titles(results(reader, search: "ghost office").matches) == ["Office"]
}

test "a theme's count is how many matches would be left if she sought it" (reader: Reader) {
  theme = each(Theme.fantasy, Theme.ghosts, Theme.food, Theme.abuse)
  if reader.stances.has(theme) { return }
  var seeking = copy reader
  seeking.take_stance(theme, :seek)
  expect results(reader).count_with(theme) == results(seeking).matches.size
}

test "each series is in just one of the three lists" (reader: Reader, order: Order) {
  found = results(reader, order: order)
  expect titles(found.matches + found.near_misses + found.left_out).sorted()
    == ["Diner", "Haunting", "Office", "The Fox"]
}

// Has a series of 40 episodes for each theme, which is its title and its only tag.
fn one_of_each(from: Episode) -> List<Series> {
  Theme.all.map(theme => story(theme.label, [(theme, from)]))
}

fn matches_in(stories: [Series], reader: Reader) -> List<Pick> {
  recommend(reader.survey(stories), reader, "", :best_match).matches
}

fn labels_where(is_wanted: fn(Theme) -> Bool) -> List<Text> {
  Theme.all.filter(is_wanted).map(theme => theme.label)
}

test "avoiding any theme drops the series that the outline puts beneath it, and no others" {
  for broad in Theme.all {
    var reader = Reader {}
    reader.take_stance(broad, :avoid)
    expect titles(matches_in(one_of_each(3), reader)) == labels_where(it => not covers(broad, it))
    expect matches_in(one_of_each(4), reader).size == Theme.all.size
  }
}

test "a warning for any theme finds all that's beneath it, even in the last episode" {
  for broad in Theme.all {
    var reader = Reader {}
    reader.set_warning(broad, :flag)
    flagged = matches_in(one_of_each(40), reader).filter(pick => pick.glimpse.warnings == [broad])
    expect titles(flagged) == labels_where(it => covers(broad, it))
    reader.set_warning(broad, :hide)
    expect titles(matches_in(one_of_each(40), reader)) == labels_where(it => not covers(broad, it))
  }
}
