// What a heads-up tells her about a series. It's worked out from her glimpse alone.
import ./reader { Reader }
import ./series { Episode, Glimpse, HeadsUp, Series, has_by, lies_ahead_in_stretch }
import ./themes { Theme }

pub type Outlook = coming(by: Int) | begun(from: Episode) | clear(through: Int)

pub fn outlook_for(heads_up: HeadsUp, glimpse: Glimpse) -> Outlook {
  last = glimpse.stretch_end()
  if heads_up.is_coming { return :coming(last) }
  if glimpse.tag_under(heads_up.theme) is some(earliest) { return :begun(earliest.from) }
  :clear(if heads_up.is_in_free { last } else { max(last, glimpse.listing.free_episodes) })
}

// Going by the catalog's own tags, each heads-up gives the first of the three lines that's true.
pub proof fn outlooks_follow_the_story(
  catalog: [Series],
  i: Int,
  reader: Reader,
  heads_up: HeadsUp,
) {
  require 0 <= i < catalog.size and reader.survey(catalog)[i].heads_ups.has(heads_up)

  spec story = catalog[i]
  spec (episodes, free) = (story.listing.episodes, story.listing.free_episodes)
  spec read_to = min(reader.progress(story.listing.id), episodes)
  spec last = min(episodes, read_to / 10 * 10 + 10)
  spec theme = heads_up.theme
  spec outlook = outlook_for(heads_up, reader.survey(catalog)[i])

  claim if lies_ahead_in_stretch(story, theme, read_to) {
    outlook == :coming(last)
  } else if has_by(story, theme, max(3, read_to)) {
    outlook is :begun(first) and has_by(story, theme, first) and not has_by(story, theme, first - 1)
  } else if free > last and not has_by(story, theme, free) {
    outlook == :clear(free)
  } else {
    outlook == :clear(last)
  }

  // She's never told that the way is clear through an episode by which the theme has begun.
  claim if outlook is :clear(through) { not has_by(story, theme, through) }
}

// She's told that a theme is coming just when it is. So past the opening, she can't read on into
// its first episode untold.
pub proof fn nothing_arrives_unannounced(catalog: [Series], i: Int, reader: Reader, theme: Theme) {
  require 0 <= i < catalog.size and reader.heads_ups.has(theme)

  spec story = catalog[i]
  spec glimpse = reader.survey(catalog)[i]
  spec read_to = reader.progress(story.listing.id)
  spec is_told = any heads_up in glimpse.heads_ups {
    heads_up.theme == theme and outlook_for(heads_up, glimpse) is :coming(last) and last > read_to
  }

  claim is_told == lies_ahead_in_stretch(story, theme, read_to)
  claim if 3 <= read_to < story.listing.episodes and not has_by(story, theme, read_to) {
    is_told or not has_by(story, theme, read_to + 1)
  }
}
