// A series' run from left to right, with a bar for each tag that the reader has reached. The rest
// is sealed, and the seal looks the same whatever is under it.
import icons { Icon }
import ./explain
import ./series { Glimpse }

// How far along the run this many episodes reach.
fn percent(glimpse: Glimpse, episodes: Int) -> F64 {
  100.0 * F64(episodes) / F64(glimpse.listing.episodes)
}

pub view Timeline(glimpse: Glimpse, ...div) {
  horizon = glimpse.horizon()
  last = glimpse.listing.episodes
  <div class="timeline" ...>
    <ol aria-label="Themes so far">
      for tag in glimpse.tags key tag.theme {
        <li>
          <span class="theme">
            <b>{tag.theme.label}</b>
            <small>{explain.listed(tag.theme.parents)}</small>
          </span>
          <span class="from">"ep. {tag.from}"</span>
          <span class="track">
            <span
              class="bar"
              style.left="{percent(glimpse, tag.from - 1)}%"
              style.width="{percent(glimpse, horizon - tag.from + 1)}%"
            ></span>
          </span>
        </li>
      }
    </ol>
    <div class="run">
      if horizon < last {
        <p class="seal" style.width="{percent(glimpse, last - horizon)}%">
          <span>
            <Icon name={icons.eye_off}/>
            if horizon + 1 == last {
              "Episode {last} is sealed"
            } else {
              "Episodes {horizon + 1}–{last} are sealed"
            }
          </span>
        </p>
      }
    </div>
  </div>
}
