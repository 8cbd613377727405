// The page's state, which is one Reader, saved in the browser. The views get the catalog only from
// here, as glimpses.
//
// A change is made to the newest saved Reader, which this tab may not have drawn yet. So each says
// what she asked for, and none is a toggle.
import storage
import ./catalog
import ./reader { Bookmark, Opinion, Reader, Response, Stance }
import ./salvage { read_whole, salvage }
import ./series { Episode, Progress }
import ./themes { Theme }

const key = "reader"

pub type SaveState =
  | intact      // It's whole, or there's no save yet.
  | damaged     // It isn't whole, and she has what could be kept of it.
  | unreadable  // None of it could be kept.

// Her reader is loaded and saved through this slot alone.
live saved = storage.slot(key, Reader {}, from_text: salvage)

// A slot says only whether it could read its text, and `saved` can read a damaged one. So a second,
// strict slot follows the same key, to notice damage as it comes and goes. It's never written.
live strict = storage.slot(key, Reader {}, from_text: read_whole)

pub live save_state: SaveState = if @saved.is_unreadable {
  :unreadable
} else if @strict.is_unreadable {
  :damaged
} else {
  :intact
}

pub live reader = @saved.value
pub live glimpses = @reader.survey(catalog.all())

// Saves a change, and keeps a damaged text that it replaces. The slot keeps only an unreadable one.
fn change<R: Owned, E>(make_change: pure fn(edit Reader) -> R fails E) -> R fails E {
  replaced = Storage.get(:local, key)
  answer = @saved.change(make_change)
  if replaced is some(text) and read_whole(text) is none {
    _ = Storage.set(:local, "{key}.unread", text)
  }

  answer
}

type TooFar {}

// Saves a move of a bookmark, or returns false if it's a leap that she has to be asked about.
fn try_move(move: pure fn(edit Reader) -> Bool) -> Bool {
  // A refused move has to fail, or it would be saved, and would replace a damaged text.
  change(it => {
    if not move(edit it) { fail TooFar {} }
  }) catch _ {
    return false
  }

  true
}

pub fn step_to(id: Str, progress: Progress) -> Bool { try_move(it => it.step_to(id, progress)) }

pub fn finish_episode(id: Str, episode: Episode) -> Bool {
  try_move(it => it.finish_episode(id, episode))
}

pub fn leap_to(id: Str, progress: Progress) { change(it => it.read_to(id, progress)) }

// Returns the bookmark that she had, for Undo.
pub fn take_off_shelf(id: Str) -> Bookmark? { change(it => it.take_off_shelf(id)) }

pub fn add_sample(id: Str, bookmark: Bookmark) { change(it => it.add_sample(id, bookmark)) }

// Returns false if a further bookmark was kept.
pub fn put_back(id: Str, removed: Bookmark) -> Bool { change(it => it.put_back(id, removed)) }

pub fn set_opinion(id: Str, opinion: Opinion) { change(it => it.set_opinion(id, opinion)) }

pub fn take_stance(theme: Theme, stance: Stance) { change(it => it.take_stance(theme, stance)) }

pub fn drop_stance(theme: Theme, stance: Stance) { change(it => it.drop_stance(theme, stance)) }

pub fn add_warning(theme: Theme) { change(it => it.add_warning(theme)) }

pub fn set_warning(theme: Theme, response: Response?) {
  change(it => it.set_warning(theme, response))
}

pub fn set_heads_up(theme: Theme, is_on: Bool) { change(it => it.set_heads_up(theme, is_on)) }

pub fn set_min_free(count: Size) { change(it => it.min_free = count) }

pub fn set_only_clear(is_on: Bool) { change(it => it.set_only_clear(is_on)) }

pub fn clear_filters() { change(it => it.clear_filters()) }
