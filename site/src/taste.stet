// How much a series is like those on a reader's shelf, going only by what she knows of each.
import ./reader { Opinion, Reader }
import ./series { Glimpse }
import ./themes { Theme }

// What a series has in common with one that she has read.
pub data Likeness { title: Text, opinion: Opinion, shared: List<Theme> }

pub fn Likeness.points(self) -> Int { @shared.size * @opinion.weight }

// Broader themes count too, so two ghost stories are closer than a ghost story and a fox tale.
// Sensitive ones don't, since sitting through a death isn't a request for more.
pub fn shared_themes(a: Glimpse, b: Glimpse) -> List<Theme> {
  claim every theme in result { a.has(theme) and b.has(theme) }

  // A theme is shared just when each series has it by a tag that isn't sensitive.
  claim every theme: Theme {
    result.has(theme)
      == ((any tag in a.tags { tag.theme.implies(theme) and not tag.theme.is_sensitive() })
        and (any tag in b.tags { tag.theme.implies(theme) and not tag.theme.is_sensitive() }))
  }

  Theme.all.filter(theme => a.has(theme) and b.has(theme) and not theme.is_sensitive())
}

// Leaves out what goes without saying, as "Fantasy" does beside "Ghosts".
pub fn narrowest(themes: [Theme]) -> List<Theme> {
  themes.filter(theme => not themes.any(other => other != theme and other.implies(theme)))
}

// The other series on her shelf that speak for this one, strongest first.
pub fn likenesses(glimpse: Glimpse, all: [Glimpse], reader: Reader) -> List<Likeness> {
  var found = List<Likeness>()
  for other in all {
    if other.listing.id == glimpse.listing.id { continue }
    opinion = reader.opinion(other.listing.id) else continue
    likeness = Likeness {
      title: other.listing.title,
      opinion,
      shared: shared_themes(glimpse, other),
    }

    if likeness.points() > 0 { found.push(likeness) }
  }

  found.sorted_by(likeness => -likeness.points())
}
