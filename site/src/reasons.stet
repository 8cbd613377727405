// Why a series is or isn't recommended.
import icons { Icon }
import ./explain
import ./recommend { Pick }
import ./series { Glimpse }

pub view Reasons(pick: Pick) {
  <Flags glimpse={pick.glimpse}/>
  <ul class="reasons" aria-label="Reasons">
    if explain.objection(pick) is some(text) {
      <li class="against"><Icon name={icons.ban}/>{text}</li>
    }
    for text in explain.found(pick) { <li class="found"><Icon name={icons.check}/>{text}</li> }
    if explain.missing(pick) is some(text) {
      <li class="muted"><Icon name={icons.minus}/>{text}</li>
    }
    if explain.likeness(pick) is some(text) {
      <li class="alike"><Icon name={icons.sparkles}/>{text}</li>
    }
  </ul>
}

pub view Flags(glimpse: Glimpse) {
  if glimpse.warnings.is_empty() { return }

  others = glimpse.plain_warnings()

  <div class="flags">
    for facts in glimpse.heads_up_facts key facts.theme {
      <p class="warned" class.coming={facts.is_coming}>
        <Icon name={if facts.is_coming { icons.bell_ring } else { icons.triangle_alert }}/>
        {explain.outlook(facts, glimpse)}
      </p>
    }
    if not others.is_empty() {
      <p class="warned">
        <Icon name={icons.triangle_alert}/>"{explain.listed(others)}, somewhere in the run"
      </p>
    }
  </div>
}

pub view LeftOut(picks: [Pick]) {
  <details id="left-out" class="panel">
    <summary>"{picks.size} left out, and why"</summary>
    <dl>
      for pick in picks key pick.glimpse.listing.id {
        listing = pick.glimpse.listing
        <div data-series={listing.id}>
          <dt><a href="/series/{listing.id}">{listing.title}</a></dt>
          <dd>{explain.objection(pick) else explain.missing(pick) else ""}</dd>
        </div>
      }
    </dl>
  </details>
}
