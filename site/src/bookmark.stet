// The controls that record progress. A tag can't be unseen, so none of them moves a bookmark by a
// slip of the hand.
import icons { Icon }
import widgets/dialog
import ./library
import ./reader { Opinion }
import ./series { Glimpse, Listing, Progress }

const double_click_time = 500ms

fn offer_leap(id: Text, episode: Progress) {
  if await has_read_to(episode) { library.leap_to(id, episode) }
}

fn has_read_to(episode: Progress) -> Bool {
  await dialog.confirm(
    "Have you read up to episode {episode}?",
    detail: "You'll see every tag that begins by then.",
    accept: "Yes, I have",
  )
}

pub view NextEpisode(glimpse: Glimpse, ...button) {
  // The wait swallows the second half of a double click.
  action advance() {
    skip if running

    id = glimpse.listing.id
    next = glimpse.progress + 1
    if not library.finish_episode(id, next) { await offer_leap(id, next) }

    await sleep(double_click_time)
  }

  <button disabled={glimpse.is_finished()} on.click={advance()} ...>
    <Icon name={icons.check}/>
    if glimpse.is_finished() { "All read" } else { "I finished episode {glimpse.progress + 1}" }
  </button>
}

// The slider and the field only choose an episode. Nothing is revealed until it's saved.
pub view BookmarkForm(glimpse: Glimpse) {
  var chosen: Int? = glimpse.progress
  live progress = glimpse.progress
  live last = glimpse.listing.episodes
  live target = if @chosen is some(episode) and 0 <= episode <= @last {
    some(episode)
  } else {
    none
  }

  live thumb: Int = @target else @progress

  task follow_bookmark {
    restart on @progress

    @chosen = @progress
  }

  action save() {
    skip if running

    episode = @target else return
    id = glimpse.listing.id
    if not library.step_to(id, episode) { await offer_leap(id, episode) }
  }

  <form on.submit={save()}>
    <label class="bold-label" for="episode">"Last episode read"</label>
    <div class="entry">
      <input
        type="range"
        aria-label="Slide to an episode"
        min="0"
        max={@last}
        value={@thumb}
        on.input={@chosen = value}
      />
      <input id="episode" inputmode="numeric" autocomplete="off" value={edit @chosen}/>
      <button disabled={@target is none or @target == @progress}>"Save"</button>
    </div>
    <small role="status" class={if @target is none { "danger" } else { "muted" }}>
      if @target is none {
        "Enter an episode from 0 to {@last}."
      } else if @target == @progress {
        "Sliding reveals nothing until you save."
      } else if @target == 0 {
        "Saving takes this off your shelf."
      } else {
        "That isn't saved yet."
      }
    </small>
  </form>
}

pub view Opinions(listing: Listing) {
  current = library.reader.opinion(listing.id) else return

  <div class="segmented" role="group" aria-label="What you think of {listing.title}">
    for opinion in Opinion.all {
      <button aria-pressed={opinion == current} on.click={library.set_opinion(listing.id, opinion)}>
        {opinion.label}
      </button>
    }
  </div>
}
