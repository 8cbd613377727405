// Whether a series is kept out of a reader's recommendations, and why.
import ./reader { Reader }
import ./series { Glimpse, Series, Tag, has_broader_by, has_by }
import ./themes { Theme }

pub type Objection =
  | avoided(theme: Theme, tag: Tag)  // The tag is one that she knows of, at or beneath the theme.
  | warned(theme: Theme)
  | in_free(theme: Theme)  // It has a heads-up, and begins by the last free episode.
  | dropped
  | finished
  | too_few_free

pub fn objection_to(glimpse: Glimpse, reader: Reader) -> Objection? {
  claim (result is none) == is_acceptable(glimpse, reader)

  // The reason that she's given is true, and tells her nothing new.
  claim if result is some(:avoided(theme, tag)) {
    reader.stances.get(theme) == :avoid and glimpse.tags.has(tag) and tag.theme.implies(theme)
  }

  claim if result is some(:warned(theme)) {
    glimpse.warnings.has(theme) and (reader.warnings.get(theme) == :hide or avoids(reader, theme))
  }

  claim if result is some(:in_free(theme)) {
    reader.only_clear and any it in glimpse.heads_up_facts { it.theme == theme and it.is_in_free }
  }

  claim if result is some(:dropped) { reader.opinion(glimpse.listing.id) == :dropped }
  claim if result is some(:finished) { glimpse.progress == glimpse.listing.episodes }
  claim if result is some(:too_few_free) {
    reader.min_free > max(0, glimpse.listing.free_episodes - glimpse.progress)
  }

  for tag in glimpse.tags {
    if reader.avoided_over(tag.theme) is some(theme) { return :avoided(theme, tag) }
  }

  for warning in glimpse.warnings {
    if hides(warning, reader) { return :warned(warning) }
  }

  if reader.only_clear and glimpse.heads_up_facts.first_where(it => it.is_in_free) is some(first) {
    return :in_free(first.theme)
  }

  if reader.opinion(glimpse.listing.id) == :dropped { return :dropped }
  if glimpse.is_finished() { return :finished }
  if glimpse.free_left() < reader.min_free { return :too_few_free }
  none
}

// Whether one of her warnings hides the series that set it off, and doesn't just flag them.
fn hides(warning: Theme, reader: Reader) -> Bool {
  reader.avoided_over(warning) is not none or reader.warnings.get(warning) == :hide
}

// Avoiding a theme avoids everything beneath it.
pub spec fn avoids(reader: Reader, theme: Theme) -> Bool {
  any broad, stance in reader.stances { stance == :avoid and theme.implies(broad) }
}

pub spec fn is_acceptable(glimpse: Glimpse, reader: Reader) -> Bool {
  (every tag in glimpse.tags { not avoids(reader, tag.theme) })
    and (every warning in glimpse.warnings { not avoids(reader, warning) })
    and (every warning in glimpse.warnings { reader.warnings.get(warning) != :hide })
    and (every facts in glimpse.heads_up_facts { not (reader.only_clear and facts.is_in_free) })
    and reader.opinion(glimpse.listing.id) != :dropped
    and glimpse.progress < glimpse.listing.episodes
    and (reader.min_free == 0
      or glimpse.progress + reader.min_free <= glimpse.listing.free_episodes)
}

// Going by the catalog's own tags, a series is never acceptable if it has a theme that she asked to
// keep away from, and she's never left unwarned of one that she asked about.
pub proof fn nothing_unwanted_slips_through(
  catalog: [Series],
  i: Int,
  reader: Reader,
  theme: Theme,
) {
  require 0 <= i < catalog.size

  spec listing = catalog[i].listing
  spec glimpse = reader.survey(catalog)[i]
  spec last_known = max(3, min(reader.progress(listing.id), listing.episodes))
  spec is_reached = has_by(catalog[i], theme, last_known)
  spec is_in_run = has_by(catalog[i], theme, listing.episodes)

  claim if is_reached and reader.stances.get(theme) == :avoid { not is_acceptable(glimpse, reader) }
  claim if is_in_run and reader.warnings.get(theme) == :hide { not is_acceptable(glimpse, reader) }
  claim if is_in_run and reader.warnings.has(theme) { glimpse.warnings.has(theme) }
  claim if reader.only_clear and reader.heads_ups.has(theme) {
    not has_by(catalog[i], theme, listing.free_episodes) or not is_acceptable(glimpse, reader)
  }
}

// Heads-ups bring no series back, and leave one out only through their filter, for a true reason.
pub proof fn heads_ups_only_filter(catalog: [Series], i: Int, reader: Reader) {
  require 0 <= i < catalog.size

  spec without = Reader { ..reader, heads_ups: Set(), only_clear: false }
  spec (glimpse, plain) = (reader.survey(catalog)[i], without.survey(catalog)[i])
  spec is_clear = every theme in reader.heads_ups {
    not has_by(catalog[i], theme, catalog[i].listing.free_episodes)
  }

  claim glimpse.tags == plain.tags and glimpse.warnings == plain.warnings
  claim is_acceptable(glimpse, reader)
    == (is_acceptable(plain, without) and (is_clear or not reader.only_clear))
}

// The warning that she's told covers a theme which has none of its own.
pub fn covering_warning(theme: Theme, reader: Reader) -> Theme? {
  claim if result is some(broad) { reader.warnings.has(broad) and theme.implies(broad) }

  // There's none only if each broader warning merely flags a theme that she avoids.
  claim every broad, response in reader.warnings {
    if result is none and theme.implies(broad) {
      avoids(reader, theme) and response == :flag and not avoids(reader, broad)
    }
  }

  is_avoided = reader.avoided_over(theme) is not none
  broader = reader.warnings.keys().filter(broad => theme.implies(broad))
  broader.first_where(broad => not is_avoided or hides(broad, reader))
}

// If she's told that a theme she avoids is covered, no series that ever has it is acceptable.
pub proof fn cover_is_no_false_comfort(catalog: [Series], i: Int, reader: Reader, theme: Theme) {
  require 0 <= i < catalog.size
  require avoids(reader, theme) and has_by(catalog[i], theme, catalog[i].listing.episodes)
  claim if covering_warning(theme, reader) is not none {
    not is_acceptable(reader.survey(catalog)[i], reader)
  }

  broad = covering_warning(theme, reader) else return
  prove has_by(catalog[i], broad, catalog[i].listing.episodes) by {
    has_broader_by(catalog[i], theme, broad, catalog[i].listing.episodes)
  }

  nothing_unwanted_slips_through(catalog, i, reader, broad)
}
