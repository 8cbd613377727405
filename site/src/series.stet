// The spoiler gate. A series' tags are private to this file, and leave it only in a Glimpse, so no
// count, order or explanation elsewhere can depend on anything that a Glimpse leaves out.
//
// The claims spell out the opening's 3 episodes and a stretch's 10, and the running code uses the
// constants. That's on purpose: a slip in a constant then fails a proof, and can't change the rule.
import ./themes { Theme }

// Anyone may know what happens in this many episodes, which are a series' premise.
pub const opening_episodes = 3

// For heads-ups, a run is cut into fixed stretches: episodes 1 to 10, 11 to 20 and so on.
const stretch_episodes = 10

pub type Episode = Int where it >= 1

// The last episode that a reader has finished, or 0 if she hasn't begun.
pub type Progress = Int where it >= 0

pub data Tag { theme: Theme, from: Episode }

// What the platform tells everyone about a series. The free episodes are the first ones.
pub data Listing {
  id: Text,
  title: Text,
  creator: Text,
  blurb: Text,
  episodes: Episode,
  free_episodes: Int,
} where 0 <= free_episodes <= episodes

pub type Series { pub readonly listing: Listing, tags: List<Tag> }

pub fn Series.new(take listing: Listing, take tags: List<Tag>) -> Series {
  Series { listing, tags }
}

// The two facts that a heads-up adds to a warning. Both count every tag at or beneath its theme.
pub data HeadsUpFacts {
  theme: Theme,
  is_in_free: Bool,  // Whether one begins by the last free episode.
  is_coming: Bool,   // Whether one begins in her stretch, past what she may know.
}

// All that one reader may know about one series.
pub type Glimpse {
  pub readonly listing: Listing,
  pub readonly progress: Progress,
  pub readonly tags: List<Tag>,

  // Those of her warnings that apply. They don't say when, or which narrower theme set them off.
  pub readonly warnings: List<Theme>,

  // One for each of those warnings that has a heads-up, in the same order.
  pub readonly heads_up_facts: List<HeadsUpFacts>,
}
  claim @progress <= @listing.episodes
  claim every tag in @tags { tag.from <= @progress or tag.from <= 3 }

// The last episode that she may know about, even in a series that's shorter than an opening.
pub fn Glimpse.horizon(self) -> Int { min(last_known(@progress), @listing.episodes) }

pub fn Glimpse.stretch_end(self) -> Int { end_of_stretch(@progress, @listing.episodes) }

pub fn Glimpse.free_left(self) -> Int { max(0, @listing.free_episodes - @progress) }

pub fn Glimpse.is_finished(self) -> Bool { @progress == @listing.episodes }

// The warnings that apply and have no heads-up.
pub fn Glimpse.plain_warnings(self) -> List<Theme> {
  claim every theme: Theme {
    result.has(theme)
      == (@warnings.has(theme) and every it in @heads_up_facts { it.theme != theme })
  }

  @warnings.filter(warning => not @heads_up_facts.any(facts => facts.theme == warning))
}

// The earliest tag that she knows of which is `theme`, or is beneath it.
pub fn Glimpse.tag_under(self, theme: Theme) -> Tag? {
  @tags.first_where(tag => tag.theme.implies(theme))
}

pub fn Glimpse.has(self, theme: Theme) -> Bool {
  claim result == any tag in @tags { tag.theme.implies(theme) }
  claim result == (@tag_under(theme) is not none)

  @tags.any(tag => tag.theme.implies(theme))
}

// `opted_into` has the themes of her warnings, and `heads_ups` those of them that have a heads-up.
pub fn Series.glimpse(
  self,
  progress: Progress,
  opted_into: [Theme],
  heads_ups: Set<Theme> = Set(),
) -> Glimpse {
  claim result.listing == @listing and result.progress == min(progress, @listing.episodes)

  // She's told of every tag that she has reached, in the order of the story, and of no other.
  claim is_permutation(
    result.tags,
    @tags.filter(tag => tag.from <= result.progress or tag.from <= 3),
  )
  claim every i in 1..result.tags.size { result.tags[i - 1].from <= result.tags[i].from }

  // She gets no warning that she didn't ask for or that's false, and misses none, however late.
  claim every warning in result.warnings {
    opted_into.has(warning) and any tag in @tags { tag.theme.implies(warning) }
  }

  claim every warning in opted_into {
    every tag in @tags {
      if tag.theme.implies(warning) { result.warnings.has(warning) }
    }
  }

  // Each of those warnings has a heads-up just if she asked for one, and both its facts are true.
  claim result.heads_up_facts.map(it => it.theme) == result.warnings.filter(it => heads_ups.has(it))
  claim every theme: Theme {
    (any it in result.heads_up_facts { it.theme == theme })
      == (result.warnings.has(theme) and heads_ups.has(theme))
  }

  claim every facts in result.heads_up_facts {
    facts.is_in_free == has_by(self, facts.theme, @listing.free_episodes)
      and facts.is_coming == lies_ahead_in_stretch(self, facts.theme, progress)
  }

  // A saved bookmark may be past the end, if the series has since lost episodes.
  within_run = min(progress, @listing.episodes)
  warnings = opted_into.filter(warning => @ever_has(warning))
  Glimpse {
    listing: @listing,
    progress: within_run,
    tags: @tags_through(last_known(within_run)).sorted_by(tag => tag.from),
    warnings,
    heads_up_facts: warnings.filter(it => heads_ups.has(it)).map(it => @facts_for(it, within_run)),
  }
}

// For a story that isn't in the catalog. The caller supplies the tags, so it learns nothing new.
pub fn glimpse_of_example(listing: Listing, tags: [Tag], progress: Progress) -> Glimpse {
  Series(listing, tags).glimpse(progress, [])
}

fn Series.tags_through(self, last: Int) -> List<Tag> { @tags.filter(tag => tag.from <= last) }

fn Series.ever_has(self, theme: Theme) -> Bool { @tags.any(tag => tag.theme.implies(theme)) }

fn Series.facts_for(self, theme: Theme, progress: Progress) -> HeadsUpFacts {
  known = last_known(progress)
  last = end_of_stretch(progress, @listing.episodes)
  HeadsUpFacts {
    theme,
    is_in_free: @tags.any(tag => tag.theme.implies(theme) and tag.from <= @listing.free_episodes),
    is_coming: @tags.any(tag => tag.theme.implies(theme) and known < tag.from <= last),
  }
}

// The last episode whose tags she may know: the end of the opening, or her bookmark past that.
pub fn last_known(progress: Progress) -> Int { max(progress, opening_episodes) }

// A finished series has no stretch, so this is then her bookmark, and nothing lies in between.
fn end_of_stretch(progress: Progress, episodes: Episode) -> Int {
  progress + min(stretch_episodes - progress % stretch_episodes, episodes - progress)
}

// From here on nothing runs. First come the spec functions, in which the claims are written, and
// then the proofs.

// The whole story's tags, however late. Only a proof can ask.
pub spec fn all_tags(story: Series) -> [Tag] { story.tags }

// Whether the story has this theme, or one beneath it, by this episode. Only a proof can ask.
pub spec fn has_by(story: Series, theme: Theme, episode: Int) -> Bool {
  any tag in story.tags { tag.from <= episode and tag.theme.implies(theme) }
}

// Whether an episode is in the same ten as her next unread one. A finished series has none that is.
pub spec fn is_in_stretch(episode: Int, progress: Int, episodes: Int) -> Bool {
  progress < episodes and 1 <= episode <= episodes and (episode - 1) / 10 == progress / 10
}

// Whether a tag at or beneath this theme begins in her stretch, past what she may know.
pub spec fn lies_ahead_in_stretch(story: Series, theme: Theme, progress: Int) -> Bool {
  any tag in story.tags {
    tag.theme.implies(theme)
      and tag.from > max(3, progress)
      and is_in_stretch(tag.from, progress, story.listing.episodes)
  }
}

// Whether two stories are the same in all that she may know or has asked to be told.
pub spec fn differ_only_later(
  a: Series,
  b: Series,
  progress: Progress,
  opted_into: [Theme],
  heads_ups: Set<Theme>,
) -> Bool {
  last = max(3, min(progress, a.listing.episodes))
  identical(a.listing, b.listing)
    and a.tags.filter(tag => tag.from <= last) == b.tags.filter(tag => tag.from <= last)
    and (every theme in heads_ups {
      has_by(a, theme, a.listing.free_episodes) == has_by(b, theme, b.listing.free_episodes)
        and lies_ahead_in_stretch(a, theme, progress) == lies_ahead_in_stretch(b, theme, progress)
    })
    and every warning in opted_into {
      a.tags.any(tag => tag.theme.implies(warning)) == b.tags.any(tag => tag.theme.implies(warning))
    }
}

// Rewrite the rest of a story in any way that leaves alone the answers to her warnings, and the two
// facts of each heads-up, and the reader can't tell.
pub proof fn later_tags_change_nothing(
  story: Series,
  rewrite: Series,
  progress: Progress,
  opted_into: [Theme],
  heads_ups: Set<Theme>,
) {
  require differ_only_later(story, rewrite, progress, opted_into, heads_ups)
  claim identical(
    story.glimpse(progress, opted_into, heads_ups: heads_ups),
    rewrite.glimpse(progress, opted_into, heads_ups: heads_ups),
  )

  warnings_agree(story, rewrite, opted_into)
}

proof fn warnings_agree(a: Series, b: Series, asked: [Theme]) {
  require every warning in asked { a.ever_has(warning) == b.ever_has(warning) }
  claim asked.filter(warning => a.ever_has(warning)) == asked.filter(warning => b.ever_has(warning))

  if asked.size > 0 { warnings_agree(a, b, asked[1..]) }
}

pub proof fn has_broader_by(story: Series, theme: Theme, broad: Theme, episode: Int) {
  require has_by(story, theme, episode) and theme.implies(broad)
  claim has_by(story, broad, episode)

  prove every tag in story.tags { not tag.theme.implies(theme) or tag.theme.implies(broad) } by {
    themes.implies_is_transitive(tag.theme, theme, broad)
  }
}
