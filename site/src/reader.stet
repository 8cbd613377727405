// What a reader has told the page: how far she has read, and what she wants.
//
// The claims spell out a leap's 20 episodes and the opening's 3, and the running code uses the
// constants. That's on purpose: a slip in a constant then fails a proof, and can't change the rule.
import json { Json }
import ./series { Episode, Glimpse, Progress, Series }
import ./themes { Theme }

// A longer leap than this may be a typo, such as 120 for 12, so it's asked about first.
const longest_unasked_leap = 20

// `weight` is how much a series on her shelf counts toward her taste.
pub table Opinion | label: Str   | weight: Int {
  liked           | "Like it"    | 1
  loved           | "Love it"    | 3
  dropped         | "Dropped it" | 0
}

pub data Bookmark { episode: Episode, opinion: Opinion = :liked }

pub type Stance = seek | avoid

// What to do with a series that sets off a warning.
pub type Response = flag | hide

// A heads-up needs its warning, and the filter for clear free episodes needs a heads-up.
pub data Reader {
  shelf: Map<Text, Bookmark> = Map(),  // The keys are series' ids.
  stances: Map<Theme, Stance> = Map(),
  warnings: Map<Theme, Response> = Map(),
  heads_ups: Set<Theme> = Set(),  // The themes of those warnings that have a heads-up.
  min_free: Size = 0,
  only_clear: Bool = false,  // The filter "Only if the free episodes are clear".
} where heads_ups.all(theme => warnings.has(theme)) and not (only_clear and heads_ups.is_empty())

pub Bookmark is Json

// A null counts as damage, or it would turn a heads-up or a filter off without a notice.
pub Reader is Json { null_is_none = false }

pub fn Reader.progress(self, id: Str) -> Progress { @shelf.get(id)?.episode else 0 }

pub fn Reader.opinion(self, id: Str) -> Opinion? { @shelf.get(id)?.opinion }

// Moves her bookmark, and keeps her opinion. At 0 the series leaves the shelf.
pub fn Reader.read_to(edit self, id: Str, progress: Progress) {
  claim @progress(id) == progress
  claim if progress > 0 and (old @shelf).has(id) { @opinion(id) == (old self).opinion(id) }
  claim identical(self, Reader { ..old self, shelf: @shelf })
  claim every other: Text { other == id or @shelf.get(other) == (old @shelf).get(other) }

  if progress == 0 {
    @shelf.retain((other, _) => other != id)
  } else {
    @shelf[id] = Bookmark { episode: progress, opinion: @opinion(id) else :liked }
  }
}

// Moves her bookmark, or returns false if that's a leap that she has to be asked about.
pub fn Reader.step_to(edit self, id: Str, progress: Progress) -> Bool {
  claim result == (progress <= (old self).progress(id) + 20)
  claim if result { @progress(id) == progress } else { identical(self, old self) }
  claim identical(self, Reader { ..old self, shelf: @shelf })
  claim every other: Text { other == id or @shelf.get(other) == (old @shelf).get(other) }

  if progress - @progress(id) > longest_unasked_leap { return false }
  @read_to(id, progress)
  true
}

// Like step_to, but finishing an episode never loses her place.
pub fn Reader.finish_episode(edit self, id: Str, episode: Episode) -> Bool {
  claim result == (episode <= (old self).progress(id) + 20)
  claim if result {
    @progress(id) == max(episode, (old self).progress(id))
  } else {
    identical(self, old self)
  }

  claim identical(self, Reader { ..old self, shelf: @shelf })
  claim every other: Text { other == id or @shelf.get(other) == (old @shelf).get(other) }

  episode <= @progress(id) or @step_to(id, episode)
}

pub fn Reader.take_off_shelf(edit self, id: Str) -> Bookmark? {
  claim result == (old @shelf).get(id) and @progress(id) == 0
  claim identical(self, Reader { ..old self, shelf: @shelf })
  claim every other: Text { other == id or @shelf.get(other) == (old @shelf).get(other) }

  removed = copy @shelf.get(id)
  @read_to(id, 0)
  removed
}

// A sample never replaces a bookmark of her own.
pub fn Reader.add_sample(edit self, id: Str, bookmark: Bookmark) {
  claim @shelf.get(id) == ((old @shelf).get(id) else bookmark)
  claim identical(self, Reader { ..old self, shelf: @shelf })
  claim every other: Text { other == id or @shelf.get(other) == (old @shelf).get(other) }

  if not @shelf.has(id) { @shelf[id] = bookmark }
}

// Undoes a removal. Returns false if the series now has a further bookmark, which stays.
pub fn Reader.put_back(edit self, id: Str, removed: Bookmark) -> Bool {
  claim result == ((old self).progress(id) <= removed.episode)
  claim if result { @shelf.get(id) == removed } else { identical(self, old self) }
  claim identical(self, Reader { ..old self, shelf: @shelf })
  claim every other: Text { other == id or @shelf.get(other) == (old @shelf).get(other) }

  // She loses neither the place that she had nor the one that she has.
  claim @progress(id) >= removed.episode and @progress(id) >= (old self).progress(id)

  if @progress(id) > removed.episode { return false }
  @shelf[id] = removed
  true
}

pub fn Reader.set_opinion(edit self, id: Str, opinion: Opinion) {
  claim if (old @shelf).has(id) { @opinion(id) == opinion }
  claim identical(self, Reader { ..old self, shelf: @shelf })
  claim every any_id: Text { @progress(any_id) == (old self).progress(any_id) }
  claim every other: Text { other == id or @shelf.get(other) == (old @shelf).get(other) }

  if edit @shelf.get(id) is some(bookmark) { bookmark.opinion = opinion }
}

// Takes this stance on a theme in place of any other.
pub fn Reader.take_stance(edit self, theme: Theme, stance: Stance) {
  claim @stances.get(theme) == stance
  claim identical(self, Reader { ..old self, stances: @stances })
  claim every other: Theme {
    other == theme or @stances.get(other) == (old @stances).get(other)
  }

  @stances.retain((other, _) => other != theme)
  @stances[theme] = stance
}

// Giving up looking for a theme never stops her avoiding it, or the other way round.
pub fn Reader.drop_stance(edit self, theme: Theme, stance: Stance) {
  spec had = (old @stances).get(theme)
  claim if had == stance { not @stances.has(theme) } else { @stances.get(theme) == had }
  claim identical(self, Reader { ..old self, stances: @stances })
  claim every other: Theme {
    other == theme or @stances.get(other) == (old @stances).get(other)
  }

  if @stances.get(theme) == stance { @stances.retain((other, _) => other != theme) }
}

// A new warning flags, and one that's on already stays as it is.
pub fn Reader.add_warning(edit self, theme: Theme) {
  claim @warnings.get(theme) == ((old @warnings).get(theme) else :flag)
  claim identical(self, Reader { ..old self, warnings: @warnings })
  claim every other: Theme {
    other == theme or @warnings.get(other) == (old @warnings).get(other)
  }

  if not @warnings.has(theme) { @warnings[theme] = :flag }
}

// With none, she opts out of the warning.
pub fn Reader.set_warning(edit self, theme: Theme, response: Response?) {
  claim @warnings.get(theme) == response
  claim identical(@shelf, old @shelf) and identical(@stances, old @stances)
  claim @min_free == old @min_free
    and @only_clear == (old @only_clear and not @heads_ups.is_empty())
  claim every other: Theme {
    other == theme or @warnings.get(other) == (old @warnings).get(other)
  }

  // Each heads-up stays as it was for as long as its warning is on.
  claim every any_theme: Theme {
    @heads_ups.has(any_theme) == ((old @heads_ups).has(any_theme) and @warnings.has(any_theme))
  }

  match response {
    some(chosen) => @warnings[theme] = chosen
    none => {
      @set_heads_up(theme, false)
      @warnings.retain((other, _) => other != theme)
    }
  }
}

// A tab that's out of date can ask for a heads-up whose warning has gone, which then flags again.
pub fn Reader.set_heads_up(edit self, theme: Theme, is_on: Bool) {
  spec had = (old @warnings).get(theme)
  claim @heads_ups.has(theme) == is_on
  claim if is_on and had is none {
    @warnings.get(theme) == :flag
  } else {
    identical(@warnings, old @warnings)
  }

  claim identical(@shelf, old @shelf) and identical(@stances, old @stances)
  claim @min_free == old @min_free
    and @only_clear == (old @only_clear and not @heads_ups.is_empty())
  claim every other: Theme {
    other == theme or @warnings.get(other) == (old @warnings).get(other)
  }

  claim every other: Theme {
    other == theme or @heads_ups.has(other) == (old @heads_ups).has(other)
  }

  if is_on {
    @add_warning(theme)
    @heads_ups.add(theme)
  } else {
    if @heads_ups.all(other => other == theme) { @only_clear = false }
    @heads_ups.swap_remove(theme)
  }
}

// A tab that's out of date can offer the filter after her last heads-up has gone.
pub fn Reader.set_only_clear(edit self, is_on: Bool) {
  claim @only_clear == (is_on and not @heads_ups.is_empty())
  claim identical(self, Reader { ..old self, only_clear: @only_clear })

  @only_clear = is_on and not @heads_ups.is_empty()
}

pub fn Reader.has_filters(self) -> Bool { not @stances.is_empty() or @min_free > 0 or @only_clear }

// Her warnings and heads-ups aren't filters, and stay on.
pub fn Reader.clear_filters(edit self) {
  claim not @has_filters()
  claim identical(@warnings, old @warnings) and identical(@shelf, old @shelf)
  claim identical(@heads_ups, old @heads_ups)

  @stances.clear()
  @min_free = 0
  @only_clear = false
}

pub fn Reader.themes_to(self, stance: Stance) -> List<Theme> {
  claim every theme: Theme { result.has(theme) == (@stances.get(theme) == stance) }

  @stances.keys().filter(theme => @stances.get(theme) == stance)
}

// The avoided theme that rules this one out, which is the theme itself or a broader one.
pub fn Reader.avoided_over(self, theme: Theme) -> Theme? {
  claim if result is some(broad) { @stances.get(broad) == :avoid and theme.implies(broad) }
  claim if result is none {
    every broad, stance in @stances { stance != :avoid or not theme.implies(broad) }
  }

  @themes_to(:avoid).first_where(broad => theme.implies(broad))
}

// The catalog as she may know it. Everything that the page shows is worked out from this.
pub fn Reader.survey(self, catalog: [Series]) -> List<Glimpse> {
  claim result.size == catalog.size
  claim every i, one in catalog {
    identical(
      result[i],
      one.glimpse(@progress(one.listing.id), @warnings.keys(), heads_ups: @heads_ups),
    )
  }

  // No tag reaches her from past her own bookmark in that series, and no warning comes unasked.
  claim every glimpse in result {
    every tag in glimpse.tags { tag.from <= max(3, @progress(glimpse.listing.id)) }
  }

  claim every glimpse in result {
    every warning in glimpse.warnings { @warnings.has(warning) }
  }

  catalog.map(one => {
    one.glimpse(@progress(one.listing.id), @warnings.keys(), heads_ups: @heads_ups)
  })
}
