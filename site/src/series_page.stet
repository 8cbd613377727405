// One series, as far as the reader has got with it.
import ./app { Layout, NotFound }
import ./bookmark { BookmarkForm, NextEpisode, Opinions }
import ./cards { Cards }
import ./cover { Cover }
import ./friend_panel { FriendPanel }
import ./library
import ./reasons { Reasons }
import ./recommend
import ./series { Glimpse, opening_episodes }
import ./timeline { Timeline }

view SeriesPage(id: Text) at "/series/{id}" in Layout {
  if library.glimpses.first_where(it => it.listing.id == id) is some(glimpse) {
    <title>"{glimpse.listing.title} · Comics Without Spoilers"</title>
    <article class="page">
      <Introduction glimpse={glimpse}/>
      <div class="below">
        <section class="panel">
          <h2>"Your bookmark"</h2>
          <NextEpisode glimpse={glimpse} class="primary"/>
          <BookmarkForm glimpse={glimpse}/>
          <Opinions listing={glimpse.listing}/>
        </section>
        <StorySoFar glimpse={glimpse}/>
      </div>
      if glimpse.progress > 0 { <FriendPanel key={id} glimpse={glimpse}/> }
      <MoreLike glimpse={glimpse}/>
    </article>
  } else {
    <NotFound/>
  }
}

view Introduction(glimpse: Glimpse) {
  listing = glimpse.listing

  <header class="panel">
    <Cover id={listing.id} class="banner"/>
    <div class="about">
      <hgroup><h1>{listing.title}</h1><p class="muted">"by {listing.creator}"</p></hgroup>
      <p class="blurb">{listing.blurb}</p>
      <dl>
        <div><dt>"Episodes"</dt><dd>"{listing.episodes}"</dd></div>
        <div><dt>"You've read"</dt><dd>"{glimpse.progress}"</dd></div>
        <div><dt>"Free left"</dt><dd>"{glimpse.free_left()}"</dd></div>
      </dl>
      <Reasons pick={recommend.assess(glimpse, library.glimpses, library.reader)}/>
    </div>
  </header>
}

view StorySoFar(glimpse: Glimpse) {
  <section class="panel">
    <hgroup>
      <h2>"The story so far"</h2>
      <p class="muted">
        if glimpse.is_finished() {
          "You've read it all, so this is every tag."
        } else if glimpse.progress < opening_episodes {
          "These are the tags from the first {glimpse.horizon()} episodes, which anyone may know."
        } else {
          "These are the tags up to your bookmark at episode {glimpse.progress}."
        }
      </p>
    </hgroup>
    <Timeline glimpse={glimpse}/>
  </section>
}

view MoreLike(glimpse: Glimpse) {
  live similar = recommend.similar_to(glimpse, library.glimpses, library.reader)

  if not @similar.is_empty() {
    <h2 class="more">"More like this, as far as you know"</h2>
    <Cards id="similar" picks={@similar[..min(3, @similar.size)]}/>
  }
}
