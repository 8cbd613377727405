// The page's state, which is one Reader, saved in the browser. The views get the catalog only from
// here, as glimpses.
//
// A change is made to the newest saved Reader, which this tab may not have drawn yet. So each says
// what she asked for, and none is a toggle.
import storage
import ./catalog
import ./reader { Bookmark, Opinion, Reader, Response, Stance }
import ./salvage { read_whole, salvage }
import ./series { Episode, Progress }
import ./themes { Theme }

const key = "reader"

live saved = storage.slot(key, Reader {}, from_text: salvage)

// The same text, read whole or not at all. It's never written, and only tells of damage.
live intact = storage.slot(key, Reader {}, from_text: read_whole)

pub live reader = @saved.value
pub live is_unreadable = @saved.is_unreadable
pub live is_damaged = @intact.is_unreadable
pub live glimpses = @reader.survey(catalog.all())

type TooFar {}

// A damaged text is kept when it's replaced. The slot does that only if it could read none of it.
fn change<R: Owned, E>(make_change: pure fn(edit Reader) -> R fails E) -> R fails E {
  replaced = Storage.get(:local, key)
  answer = @saved.change(make_change)
  if replaced is some(text) and read_whole(text) is none {
    _ = Storage.set(:local, "{key}.unread", text)
  }

  answer
}

// These two return false for a leap that she has to be asked about.
pub fn step_to(id: Str, progress: Progress) -> Bool {
  // Only a change that fails isn't saved.
  change(it => {
    if not it.step_to(id, progress) { fail TooFar {} }
  }) catch _ {
    return false
  }

  true
}

pub fn finish_episode(id: Str, episode: Episode) -> Bool {
  change(it => {
    if not it.finish_episode(id, episode) { fail TooFar {} }
  }) catch _ {
    return false
  }

  true
}

pub fn leap_to(id: Str, progress: Progress) { change(it => it.read_to(id, progress)) }

// Returns the bookmark that she had, for Undo.
pub fn take_off_shelf(id: Str) -> Bookmark? { change(it => it.take_off_shelf(id)) }

pub fn put_on_shelf(id: Str, bookmark: Bookmark) { change(it => it.put_on_shelf(id, bookmark)) }

// Returns false if a further bookmark was kept.
pub fn put_back(id: Str, removed: Bookmark) -> Bool { change(it => it.put_back(id, removed)) }

pub fn set_opinion(id: Str, opinion: Opinion) { change(it => it.set_opinion(id, opinion)) }

pub fn take_stance(theme: Theme, stance: Stance) { change(it => it.take_stance(theme, stance)) }

pub fn drop_stance(theme: Theme, stance: Stance) { change(it => it.drop_stance(theme, stance)) }

pub fn add_warning(theme: Theme) { change(it => it.add_warning(theme)) }

pub fn set_warning(theme: Theme, response: Response?) {
  change(it => it.set_warning(theme, response))
}

pub fn set_heads_up(theme: Theme, is_on: Bool) { change(it => it.set_heads_up(theme, is_on)) }

pub fn set_min_free(count: Size) { change(it => it.min_free = count) }

pub fn set_only_clear(is_on: Bool) { change(it => it.set_only_clear(is_on)) }

pub fn clear_filters() { change(it => it.clear_filters()) }
