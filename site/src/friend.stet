// What she can say to a friend who's reading the same series. It's worked out from her glimpse
// alone, so asking about a friend who's further on can't spoil her.
import unicode
import ./series { Episode, Glimpse, Progress, Tag, opening_episodes }

// What she has typed for the friend's last episode.
pub type Entry = blank | invalid | episode(Progress)

pub fn read_entry(typed: Str, last: Episode) -> Entry {
  digits = unicode.trim(typed)
  if digits.is_empty() { return :blank }
  if digits.parse_digits(10) is some(episode) and episode <= last { return :episode(episode) }
  :invalid
}

// It's sealed if only the episodes that she hasn't read could tell whether there is one.
pub type Surprise = coming(in_episode: Episode) | none_left | sealed(after: Int)

// The tags on her timeline, parted by whether the friend has reached them.
pub data Talk { shared: List<Tag>, secrets: List<Tag>, next: Surprise, is_friend_ahead: Bool }

pub fn talk_with(friend_at: Progress, glimpse: Glimpse) -> Talk {
  last_shared = max(friend_at, opening_episodes)
  secrets = glimpse.tags.filter(tag => tag.from > last_shared)
  next: Surprise = if secrets.first() is some(earliest) {
    :coming(earliest.from)
  } else if max(friend_at, glimpse.horizon()) >= glimpse.listing.episodes {
    :none_left
  } else {
    :sealed(glimpse.horizon())
  }

  Talk {
    shared: glimpse.tags.filter(tag => tag.from <= last_shared),
    secrets,
    next,
    is_friend_ahead: friend_at > glimpse.horizon(),
  }
}
