// What a heads-up tells her about a series. It's worked out from her glimpse alone.
import ./series { Episode, Glimpse, HeadsUp }

pub type Outlook = coming(by: Int) | begun(from: Episode) | clear(through: Int)

pub fn outlook_for(heads_up: HeadsUp, glimpse: Glimpse) -> Outlook {
  last = glimpse.stretch_end()
  if heads_up.is_coming { return :coming(last) }
  if glimpse.tag_under(heads_up.theme) is some(earliest) { return :begun(earliest.from) }
  :clear(if heads_up.is_in_free { last } else { max(last, glimpse.listing.free_episodes) })
}
