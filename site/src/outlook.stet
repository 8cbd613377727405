// What a heads-up tells her about a series. It's worked out from her glimpse alone.
import ./reader { Reader }
import ./series { Episode, Glimpse, HeadsUpFacts, Series, has_by, lies_ahead_in_stretch }
import ./themes { Theme }

pub type Outlook = coming(by: Int) | begun(from: Episode) | clear(through: Int)

pub fn outlook_for(facts: HeadsUpFacts, glimpse: Glimpse) -> Outlook {
  last = glimpse.stretch_end()
  if facts.is_coming { return :coming(last) }
  if glimpse.tag_under(facts.theme) is some(earliest) { return :begun(earliest.from) }
  :clear(if facts.is_in_free { last } else { max(last, glimpse.listing.free_episodes) })
}

// Going by the catalog's own tags, each heads-up gives the first of the three lines that's true.
pub proof fn outlooks_follow_the_story(
  catalog: [Series],
  i: Int,
  reader: Reader,
  facts: HeadsUpFacts,
) {
  require 0 <= i < catalog.size and reader.survey(catalog)[i].heads_up_facts.has(facts)

  spec story = catalog[i]
  spec (episodes, free) = (story.listing.episodes, story.listing.free_episodes)
  spec progress = min(reader.progress(story.listing.id), episodes)
  spec last = min(episodes, progress / 10 * 10 + 10)
  spec theme = facts.theme
  spec outlook = outlook_for(facts, reader.survey(catalog)[i])

  claim if lies_ahead_in_stretch(story, theme, progress) {
    outlook == :coming(last)
  } else if has_by(story, theme, max(3, progress)) {
    outlook is :begun(first) and has_by(story, theme, first) and not has_by(story, theme, first - 1)
  } else if free > last and not has_by(story, theme, free) {
    outlook == :clear(free)
  } else {
    outlook == :clear(last)
  }

  // She's never told that the way is clear through an episode by which the theme has begun.
  claim if outlook is :clear(through) { not has_by(story, theme, through) }
}

// She's told that a theme is coming just when it is. So past the opening, she can't read on into
// its first episode untold.
pub proof fn nothing_arrives_unannounced(catalog: [Series], i: Int, reader: Reader, theme: Theme) {
  require 0 <= i < catalog.size and reader.heads_ups.has(theme)

  spec story = catalog[i]
  spec glimpse = reader.survey(catalog)[i]
  spec progress = reader.progress(story.listing.id)
  spec is_told = any facts in glimpse.heads_up_facts {
    facts.theme == theme and outlook_for(facts, glimpse) is :coming(last) and last > progress
  }

  claim is_told == lies_ahead_in_stretch(story, theme, progress)
  claim if 3 <= progress < story.listing.episodes and not has_by(story, theme, progress) {
    is_told or not has_by(story, theme, progress + 1)
  }
}
