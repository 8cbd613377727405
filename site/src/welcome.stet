// Shows a newcomer how tags unseal, on an old tale that isn't in the catalog and so is safe to
// spoil.
import ./series { Listing, Progress, Tag }
import ./timeline { Timeline }

const tale = Listing {
  id: "rabbit",
  title: "The Rabbit and the Dragon King",
  creator: "Traditional",
  blurb: "",
  episodes: 20,
  free_episodes: 20,
}

const tale_tags: List<Tag> = [
  Tag { theme: :folklore, from: 1 },
  Tag { theme: :illness, from: 2 },
  Tag { theme: :friendship, from: 4 },
  Tag { theme: :betrayal, from: 11 },
  Tag { theme: :trickery, from: 15 },
]

pub view Welcome() {
  var progress: Progress = 7

  <div class="welcome panel">
    <hgroup>
      <h1>"Find your next comic. " <mark>"Keep its twists."</mark></h1>
      <p>
        "Every tag here begins at an episode. You search by a series' first "
        "{series.opening_episodes} episodes and whatever you've read. The rest stays sealed, "
        "unless you " <a href="/warnings">"ask to be warned"</a> "."
      </p>
    </hgroup>
    <div class="demo panel">
      <p><b>"Try it on a folk tale: "</b> {tale.title}</p>
      <label>
        <span>"Read to episode " <b>"{@progress}"</b></span>
        <input
          type="range"
          aria-label="Read the folk tale"
          min="0"
          max={tale.episodes}
          value={edit @progress}
        />
      </label>
      <Timeline glimpse={series.glimpse_of_example(tale, tale_tags, @progress)} class="compact"/>
    </div>
  </div>
}
