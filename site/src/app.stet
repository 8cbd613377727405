// The frame round every screen, and the rules that every handler has to keep.
import icons { Icon }
import router
import widgets/dialog
import widgets/toasts
import widgets/tooltips
import ./bookmark
import ./finder
import ./library
import ./series_page
import ./shelf
import ./warnings

// A bookmark leaps only to an episode that she has just said she has read.
claim before library.leap_to(_, episode) {
  dialog.confirm returned true and bookmark.has_read_to(episode) returned true
}

// A sample bookmark is added only if she agrees.
claim before library.add_sample(_, _) { dialog.confirm returned true }

// Undo puts back only a bookmark that was removed, just as it was.
claim before library.put_back(id, place) {
  any library.take_off_shelf(removed) returned had { removed == id and had == place }
}

// Nothing else changes what's saved. A function that's added here has to say, in reader.stet, what
// it does to her bookmarks and warnings.
claim never uses Storage.set except [
  library.step_to, library.finish_episode, library.leap_to,
  library.take_off_shelf, library.add_sample, library.put_back, library.set_opinion,
  library.take_stance, library.drop_stance, library.set_min_free, library.clear_filters,
  library.add_warning, library.set_warning, library.set_heads_up, library.set_only_clear,
]

pub view Layout(children: view()) {
  live section = router.segments().first() else ""

  <div class="shell">
    <header>
      <a class="brand" href="/">
        <img src="/icon.svg" alt="" width="28" height="28"/>"Comics Without Spoilers"
      </a>
      <nav>
        <a href="/" aria-current={if @section == "" { "page" }}>
          <Icon name={icons.compass}/>"Find"
        </a>
        <a href="/shelf" aria-current={if @section == "shelf" { "page" }}>
          <Icon name={icons.bookmark}/>"My shelf"
        </a>
        <a href="/warnings" aria-current={if @section == "warnings" { "page" }}>
          <Icon name={icons.triangle_alert}/>"Warnings"
        </a>
      </nav>
    </header>
    <main>
      <SaveNotice/>
      children()
    </main>
    <dialog.ConfirmDialog/>
    <toasts.ToastList/>
    <tooltips.Tooltips/>
  </div>
}

view SaveNotice() {
  words = match library.save_state {
    :intact => return
    :damaged =>
      "Part of what this browser had saved couldn't be read. Check your shelf and your warnings."
    :unreadable => "What this browser had saved couldn't be read, so your shelf is empty and your warnings are off."
  }

  <p class="alert warning" role="alert">{words}</p>
}

view Lost() at else in Layout { <NotFound/> }

pub view NotFound() {
  <title>"Not found"</title>
  <div class="empty">
    <h1>"There's no such page"</h1>
    <a class="button" href="/">"Find a comic"</a>
  </div>
}
