// A grid of recommended series.
import ./cover { Cover }
import ./reasons { Reasons }
import ./recommend { Pick }

pub view Cards(picks: [Pick], ...ul) {
  <ul class="cards" ...>
    for pick in picks key pick.glimpse.listing.id { <Card pick={pick}/> }
  </ul>
}

view Card(pick: Pick) {
  glimpse = pick.glimpse
  listing = glimpse.listing

  <li class="panel" data-series={listing.id}>
    <Cover id={listing.id} class="art"/>
    <div class="body">
      <hgroup>
        <h3><a href="/series/{listing.id}">{listing.title}</a></h3>
        <p class="byline">
          "{listing.creator} · "
          if glimpse.progress == 0 {
            "{listing.episodes} episodes"
          } else {
            <b>"Read {glimpse.progress} of {listing.episodes}"</b>
          }
        </p>
      </hgroup>
      <span class="free" class.spent={glimpse.free_left() == 0}>
        "{glimpse.free_left()} free left"
      </span>
      <p class="blurb">{listing.blurb}</p>
      <ul class="tags" aria-label="Themes so far">
        for tag in glimpse.tags key tag.theme {
          is_sought = pick.found.any(theme => tag.theme.implies(theme))
          <li class="tag" class.seek={is_sought}>{tag.theme.label}</li>
        }
      </ul>
      <Reasons pick={pick}/>
    </div>
  </li>
}
