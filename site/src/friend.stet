// What she can say to a friend who's reading the same series. It's worked out from her glimpse
// alone, so asking about a friend who's further on can't spoil her.
import unicode
import ./reader { Reader }
import ./series { Episode, Glimpse, Progress, Series, Tag, all_tags, last_known }

// What she has typed for the friend's last episode.
pub type Entry = blank | invalid | episode(Progress)

pub fn read_entry(typed: Str, last: Episode) -> Entry {
  digits = unicode.trim(typed)
  if digits.is_empty() { return :blank }
  if digits.parse_digits(10) is some(episode) and episode <= last { return :episode(episode) }
  :invalid
}

// It's sealed if only the episodes that she hasn't read could tell whether there is one.
pub type Surprise = coming(in_episode: Episode) | none_left | sealed(after: Int)

// The tags on her timeline, parted by whether the friend has reached them.
pub data Talk { shared: List<Tag>, secrets: List<Tag>, next: Surprise, is_friend_ahead: Bool }

pub fn talk_with(friend_at: Progress, glimpse: Glimpse) -> Talk {
  // Both lists keep the timeline's order.
  claim result.shared == glimpse.tags.filter(tag => tag.from <= 3 or tag.from <= friend_at)
  claim result.secrets == glimpse.tags.filter(tag => tag.from > 3 and tag.from > friend_at)

  last_shared = last_known(friend_at)
  secrets = glimpse.tags.filter(tag => tag.from > last_shared)
  next: Surprise = if secrets.first() is some(earliest) {
    :coming(earliest.from)
  } else if max(friend_at, glimpse.horizon()) >= glimpse.listing.episodes {
    :none_left
  } else {
    :sealed(glimpse.horizon())
  }

  Talk {
    shared: glimpse.tags.filter(tag => tag.from <= last_shared),
    secrets,
    next,
    is_friend_ahead: friend_at > glimpse.horizon(),
  }
}

// Going by the catalog's own tags, the three lines are true, and say all that she may know.
pub proof fn talk_follows_the_story(
  catalog: [Series],
  i: Int,
  reader: Reader,
  friend_at: Progress,
) {
  require 0 <= i < catalog.size and friend_at <= catalog[i].listing.episodes

  spec tags = all_tags(catalog[i])
  spec episodes = catalog[i].listing.episodes
  spec hers = max(3, min(reader.progress(catalog[i].listing.id), episodes))
  spec theirs = max(3, friend_at)
  spec talk = talk_with(friend_at, reader.survey(catalog)[i])

  // Neither of them is spoiled: nothing is named that she hasn't met, nothing is said to be known
  // that the friend hasn't reached, and no secret is left off the list.
  claim every tag in talk.shared { tags.has(tag) and tag.from <= hers and tag.from <= theirs }
  claim every tag in talk.secrets { tags.has(tag) and theirs < tag.from <= hers }
  claim every tag in tags {
    if tag.from <= hers {
      if tag.from <= theirs { talk.shared.has(tag) } else { talk.secrets.has(tag) }
    }
  }

  claim talk.is_friend_ahead == (theirs > hers)
  claim if any tag in tags { theirs < tag.from <= hers } {
    talk.next is :coming(first)
      and theirs < first <= hers
      and (any tag in tags { tag.from == first })
      and every tag in tags { not (theirs < tag.from < first) }
  } else if hers >= episodes or theirs >= episodes {
    talk.next == :none_left
  } else {
    talk.next == :sealed(hers)
  }

  // She's never told that no surprises are left while the friend still has one to read.
  claim if talk.next == :none_left {
    every tag in tags { not (theirs < tag.from <= episodes) }
  }
}

// Rule 1, with no exception for warnings. Rewrite the tags ahead of her in any way, and change all
// that she has saved but this bookmark, and she gets the same answer for any friend.
pub proof fn only_her_bookmark_matters(
  story: Series,
  rewrite: Series,
  reader: Reader,
  other: Reader,
  friend_at: Progress,
) {
  spec progress = reader.progress(story.listing.id)

  require other.progress(story.listing.id) == progress
  require series.differ_only_later(story, rewrite, progress, [], Set())

  claim identical(
    talk_with(friend_at, reader.survey([story])[0]),
    talk_with(friend_at, other.survey([rewrite])[0]),
  )
}
