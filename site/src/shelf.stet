// The series that a reader has begun.
import icons { Icon }
import widgets/dialog
import widgets/toasts
import ./app { Layout }
import ./bookmark { NextEpisode, Opinions }
import ./cover { Cover }
import ./explain
import ./library
import ./reader { Bookmark }
import ./reasons { Flags }
import ./series { Glimpse }

view Shelf() at "/shelf" in Layout {
  live begun = library.glimpses.filter(glimpse => glimpse.progress > 0)

  <title>"My shelf · Comics Without Spoilers"</title>
  <div class="page" tabindex="-1">
    <hgroup>
      <h1>"My shelf"</h1>
      if not @begun.is_empty() {
        episodes = @begun.sum(glimpse => glimpse.progress).with_noun("episode", "episodes")
        <p>
          "You've read {episodes} of {@begun.size} series. What you've seen in them shapes "
          <a href="/">"your recommendations"</a> "."
        </p>
      }
    </hgroup>
    if @begun.is_empty() { <EmptyShelf/> }
    for glimpse in @begun key glimpse.listing.id { <Shelved glimpse={glimpse}/> }
  </div>
}

view EmptyShelf() {
  <div class="empty panel">
    <Icon name={icons.bookmark}/>
    <h2>"Nothing here yet"</h2>
    <p>"Open a series and say how far you've read. Its tags unseal as you go."</p>
    <div class="row">
      <a class="button primary" href="/">"Find a comic"</a>
      <button on.click={add_samples()}>"Pretend I've begun three"</button>
    </div>
  </div>
}

// She hasn't really read these, so each stops before its first tag past the opening, which is mild.
const samples: List<(Text, Bookmark)> = [
  ("midnight-pojangmacha", Bookmark { episode: 8, opinion: :loved }),
  ("royal-taster", Bookmark { episode: 13 }),
  ("tower-delivery", Bookmark { episode: 13 }),
]

fn title_of(id: Str) -> Text {
  position = library.glimpses.find_where(glimpse => glimpse.listing.id == id)
  library.glimpses[position else panic("the samples are in the catalog")].listing.title
}

action add_samples() {
  skip if running

  places = samples.map(((id, bookmark)) => "episode {bookmark.episode} of {title_of(id)}")
  is_sure = await dialog.confirm(
    "Add three sample bookmarks?",
    detail: "This moves your real bookmarks to {explain.joined(places)}.",
    accept: "Add them",
  )
  if not is_sure { return }
  for (id, bookmark) in samples { library.add_sample(id, bookmark) }
}

action remove(id: Text, title: Text) {
  overlap if running

  removed = library.take_off_shelf(id) else return
  is_undone = await toasts.show_with_button("{title} is off your shelf.", "Undo")
  if is_undone and not library.put_back(id, removed) {
    toasts.show("{title} has a further bookmark now, so that one was kept.")
  }
}

view Shelved(glimpse: Glimpse) {
  listing = glimpse.listing

  <article class="panel" data-series={listing.id}>
    <Cover id={listing.id} class="art"/>
    <div class="about">
      <h2><a href="/series/{listing.id}">{listing.title}</a></h2>
      <progress
        aria-label="Episodes read"
        max={listing.episodes}
        value={glimpse.progress}
      ></progress>
      <p class="muted place">
        "Read {glimpse.progress} of {listing.episodes} · {glimpse.free_left()} free left"
      </p>
      <ul class="tags" aria-label="Themes so far" aria-live="polite">
        for tag in glimpse.tags key tag.theme {
          if tag.from == glimpse.progress and tag.from > series.opening_episodes {
            <li class="tag new">"New: {tag.theme.label}"</li>
          } else {
            <li class="tag">{tag.theme.label}</li>
          }
        }
      </ul>
      <Flags glimpse={glimpse}/>
    </div>
    <div class="controls">
      <NextEpisode glimpse={glimpse}/>
      <Opinions listing={listing}/>
      <button
        class="ghost small"
        aria-label="Remove {listing.title}"
        on.click={remove(listing.id, listing.title)}
      >
        "Remove"
      </button>
    </div>
  </article>
}
