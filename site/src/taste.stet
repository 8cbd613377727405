// How much a series is like those on a reader's shelf, going only by what she knows of each.
import ./reader { Opinion, Reader }
import ./series { Glimpse }
import ./themes { Theme }

// What a series has in common with another. She has an opinion of that one if it's on her shelf.
pub data Likeness { title: Text, opinion: Opinion?, shared: List<Theme> }

pub fn Likeness.points(self) -> Int { @shared.size * (@opinion?.weight else 0) }

// Broader themes count too, so two ghost stories are closer than a ghost story and a fox tale.
// Sensitive tags don't, since sitting through a death isn't a request for more.
pub fn shared_themes(a: Glimpse, b: Glimpse) -> List<Theme> {
  claim every theme in result { a.has(theme) and b.has(theme) }

  Theme.all.filter(theme => counts_for_taste(a, theme) and counts_for_taste(b, theme))
}

// It's the tag that's judged and not the theme, or a murder would count as Crime and Suspense.
fn counts_for_taste(glimpse: Glimpse, theme: Theme) -> Bool {
  glimpse.tags.any(tag => tag.theme.implies(theme) and not tag.theme.is_sensitive())
}

// Leaves out what goes without saying, as "Fantasy" does beside "Ghosts".
pub fn narrowest(themes: [Theme]) -> List<Theme> {
  themes.filter(theme => not themes.any(other => other != theme and other.implies(theme)))
}

pub fn likeness_to(other: Glimpse, glimpse: Glimpse, reader: Reader) -> Likeness {
  Likeness {
    title: other.listing.title,
    opinion: reader.opinion(other.listing.id),
    shared: shared_themes(glimpse, other),
  }
}

// The other series on her shelf that speak for this one, strongest first.
pub fn likenesses(glimpse: Glimpse, all: [Glimpse], reader: Reader) -> List<Likeness> {
  var found = List<Likeness>()
  for other in all {
    if other.listing.id == glimpse.listing.id or not reader.shelf.has(other.listing.id) { continue }
    likeness = likeness_to(other, glimpse, reader)
    if likeness.points() > 0 { found.push(likeness) }
  }

  found.sorted_by(likeness => -likeness.points())
}
