import ./explain
import ./made_up { story }
import ./reader { Reader }
import ./series { Series }
import ./themes { Theme }

fn lines_for(one: Series, bookmark: Progress, friend_at: Progress) -> List<Text> {
  var reader = Reader {}
  reader.read_to(one.listing.id, bookmark)
  talk = talk_with(friend_at, reader.survey([one])[0])
  [explain.friend_knows(talk), explain.keep_quiet(talk), explain.next_surprise(talk)]
}

// The three lines under "Talking to a friend" in README.md, worked out an episode at a time. It's
// kept apart from the code on purpose.
fn model(tags: [(Theme, Episode)], episodes: Int, bookmark: Int, friend_at: Int) -> List<Text> {
  var known = List<Theme>(), unmet = List<Theme>(), surprises = List<Int>(), seen_to = 0
  for episode in 1..=episodes {
    if episode > 3 and episode > bookmark { break }
    seen_to = episode
    for (theme, from) in tags {
      if from != episode { continue }
      if episode <= 3 or episode <= friend_at {
        known.push(theme)
      } else {
        unmet.push(theme)
        surprises.push(episode)
      }
    }
  }

  var first = "They know about {explain.listed(known)}."
  if friend_at > seen_to { first += " They're ahead of you, so they may know more." }
  if surprises.min() is some(soonest) {
    return [
      first,
      "Don't mention {explain.listed(unmet, conjunction: "or")}.",
      "Their next surprise is in episode {soonest}.",
    ]
  }

  third = if seen_to == episodes or friend_at == episodes {
    "No surprises are left for them."
  } else {
    "If they have another surprise, it's after episode {seen_to}, which is as far as you know."
  }

  [first, "There's nothing to keep quiet about.", third]
}

test "wherever she and her friend are in any story, the lines say what a slow model does" (
  length: u8,
  places: List<u8>,
) {
  episodes = Int(length) % 12 + 1
  var tags: List<(Theme, Episode)> = [(:food, 1)]
  for i, at in places[..min(6, places.size)] { tags.push((Theme.all[i], Int(at) % episodes + 1)) }

  // A saved bookmark may be past the end.
  for bookmark in 1..=episodes + 1 {
    for friend_at in 0..=episodes {
      expect lines_for(story("a", tags, episodes: episodes, free: 0), bookmark, friend_at)
        == model(tags, episodes, bookmark, friend_at)
    }
  }
}

test "she can't tell a story with a twist ahead of her from one without" {
  twisted = story("a", [(:food, 1), (:pets, 10), (:betrayal, 21), (:murder, 40)])
  plain = story("a", [(:food, 1), (:pets, 10)])
  friend_at: Progress = each(0..=40)
  expect lines_for(twisted, 20, friend_at) == lines_for(plain, 20, friend_at)
}

expect read_entry(each("", "  ", "\u{3000}"), 94) == :blank
expect read_entry(each("20", " 20 ", "020"), 94) == :episode(20)
expect read_entry("0", 94) == :episode(0) and read_entry("94", 94) == :episode(94)
expect read_entry(each("95", "-1", "-0", "+2", "2.5", "2 0", "1e1", "soon"), 94) == :invalid
expect read_entry("9".repeat(40), 94) == :invalid
