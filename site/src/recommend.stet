// Sorts the catalog into what suits a reader, what nearly does and what doesn't. It works from
// glimpses alone, and so can't be swayed by anything that she isn't allowed to know.
import text_search
import ./cover_art { art_for }
import ./objections { Objection, is_acceptable, objection_to }
import ./reader { Reader }
import ./series { Glimpse, Series, differ_only_later, later_tags_change_nothing }
import ./taste { Likeness }
import ./themes { Theme }

pub table Order | label: Str {
  best_match    | "Best match"
  most_free     | "Most free episodes"
  shortest      | "Fewest left to read"
  title         | "Title"
}

pub type Place = matching | near_miss | left_out

// One series, with the case for and against it.
pub data Pick {
  glimpse: Glimpse,
  objection: Objection?,
  found: List<Theme>,  // These two divide up the themes that she's seeking.
  missing: List<Theme>,
  likenesses: List<Likeness>,
}

pub fn assess(glimpse: Glimpse, all: [Glimpse], reader: Reader) -> Pick {
  sought = reader.themes_to(:seek)
  Pick {
    glimpse,
    objection: objection_to(glimpse, reader),
    found: sought.filter(theme => glimpse.has(theme)),
    missing: sought.filter(theme => not glimpse.has(theme)),
    likenesses: taste.likenesses(glimpse, all, reader),
  }
}

pub fn Pick.place(self) -> Place {
  if @objection is not none { return :left_out }
  if @missing.is_empty() { return :matching }
  if @found.is_empty() { :left_out } else { :near_miss }
}

// A series matches just when nothing rules it out and she knows it to have all that she's seeking.
pub proof fn places_are_earned(glimpse: Glimpse, all: [Glimpse], reader: Reader) {
  spec place = assess(glimpse, all, reader).place()
  spec has_all = every theme, stance in reader.stances { stance != :seek or glimpse.has(theme) }
  claim (place == :matching) == (is_acceptable(glimpse, reader) and has_all)
  claim if place == :near_miss { is_acceptable(glimpse, reader) }
}

fn Pick.rank(self, order: Order) -> (Int, Text) {
  listing = @glimpse.listing
  match order {
    :best_match => (-@likenesses.sum(likeness => likeness.points()), "")
    :most_free => (-@glimpse.free_left(), "")
    :shortest => (listing.episodes - @glimpse.progress, "")
    :title => (0, listing.title.strip_prefix("The ") else listing.title)
  }
}

// Each word has to be in the listing, on the cover, or in a theme that she knows the series to
// have. But a theme's name isn't looked for in a blurb, where a chance match would look like a
// twist.
fn is_found_by(glimpse: Glimpse, search: Str) -> Bool {
  if search.is_blank() { return true }
  listing = glimpse.listing
  phrase = search.replace(",", " ").split(' ').filter(word => not word.is_empty()).join(" ")
  if Theme.all.first_where(theme => text_search.equals_no_case(theme.label, phrase))
      is some(named) {
    return glimpse.has(named) or text_search.contains(listing.title, phrase)
  }

  korean_title = art_for(listing.id)?.korean_title else ""
  labels = Theme.all.filter(theme => glimpse.has(theme)).map(theme => theme.label).join(" ")
  text = "{listing.title} {korean_title} {listing.creator} {listing.blurb} {labels}"
  phrase.split(' ').all(word => text_search.contains(text, word))
}

pub data Results { matches: List<Pick>, near_misses: List<Pick>, left_out: List<Pick> }

// How many matches she knows to have a theme, which is how many would be left if she sought it too.
pub fn Results.count_with(self, theme: Theme) -> Int {
  @matches.count(pick => pick.glimpse.has(theme))
}

// Ties stay in the catalog's order.
pub fn recommend(all: [Glimpse], reader: Reader, search: Str, order: Order) -> Results {
  // Nothing that she wants to stay away from is put in front of her.
  claim every pick in result.matches { is_acceptable(pick.glimpse, reader) }
  claim every pick in result.near_misses { is_acceptable(pick.glimpse, reader) }

  // She knows each match to have all that she's seeking.
  claim every pick in result.matches {
    every theme, stance in reader.stances { stance != :seek or pick.glimpse.has(theme) }
  }

  // What's shown of a series is its glimpse, warnings and all.
  claim every pick in result.matches { all.has(pick.glimpse) }
  claim every pick in result.near_misses { all.has(pick.glimpse) }

  // And nothing that suits her is lost.
  claim every glimpse in all {
    pick = assess(glimpse, all, reader)
    if search.is_blank() and pick.place() == :matching { result.matches.has(pick) }
  }

  found = all.filter(glimpse => is_found_by(glimpse, search))
  picks = found.map(glimpse => assess(glimpse, all, reader)).sorted_by(pick => pick.rank(order))
  Results {
    matches: picks.filter(pick => pick.place() == :matching),
    near_misses: picks.filter(pick => pick.place() == :near_miss),
    left_out: picks.filter(pick => pick.place() == :left_out),
  }
}

// The other series that have something in common with this one so far, closest first.
pub fn similar_to(glimpse: Glimpse, all: [Glimpse], reader: Reader) -> List<Pick> {
  claim every pick in result { is_acceptable(pick.glimpse, reader) }
  claim every pick in result { all.has(pick.glimpse) }

  // Each has one likeness, which is to this series, and is something that she knows both to have.
  claim every pick in result { pick.likenesses.size == 1 }
  claim every pick in result {
    every likeness in pick.likenesses {
      likeness.title == glimpse.listing.title
        and not likeness.shared.is_empty()
        and every theme in likeness.shared { glimpse.has(theme) and pick.glimpse.has(theme) }
    }
  }

  others = all.filter(other => other.listing.id != glimpse.listing.id)
  picks = others.map(other => {
    Pick { ..assess(other, all, reader), likenesses: [taste.likeness_to(glimpse, other, reader)] }
  })

  alike = picks.filter(pick => pick.objection is none and not pick.likenesses[0].shared.is_empty())
  alike.sorted_by(pick => -pick.likenesses[0].shared.size)
}

// The page's promise, from end to end. Rewrite what lies ahead of her in every series, and she gets
// the same lists, in the same order, for the same reasons.
pub proof fn spoilers_change_nothing(
  catalog: [Series],
  rewrite: [Series],
  reader: Reader,
  search: Str,
  order: Order,
) {
  require catalog.size == rewrite.size
  require every i in 0..catalog.size {
    differ_only_later(
      catalog[i],
      rewrite[i],
      reader.progress(catalog[i].listing.id),
      reader.warnings.keys(),
      reader.heads_ups,
    )
  }

  claim identical(reader.survey(catalog), reader.survey(rewrite))
  claim identical(
    recommend(reader.survey(catalog), reader, search, order),
    recommend(reader.survey(rewrite), reader, search, order),
  )

  prove every i in 0..catalog.size {
    identical(reader.survey(catalog)[i], reader.survey(rewrite)[i])
  } by {
    later_tags_change_nothing(
      catalog[i],
      rewrite[i],
      reader.progress(catalog[i].listing.id),
      reader.warnings.keys(),
      reader.heads_ups,
    )
  }
}
