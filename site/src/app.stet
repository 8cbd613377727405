// The frame round every screen.
import icons { Icon }
import router
import widgets/dialog
import widgets/toasts
import widgets/tooltips
import ./finder
import ./library
import ./series_page
import ./shelf
import ./warnings

pub view Layout(children: view()) {
  live section = router.segments().first() else ""

  <div class="shell">
    <header>
      <a class="brand" href="/">
        <img src="/icon.svg" alt="" width="28" height="28"/>"Comics Without Spoilers"
      </a>
      <nav>
        <a href="/" aria-current={if @section == "" { "page" }}>
          <Icon name={icons.compass}/>"Find"
        </a>
        <a href="/shelf" aria-current={if @section == "shelf" { "page" }}>
          <Icon name={icons.bookmark}/>"My shelf"
        </a>
        <a href="/warnings" aria-current={if @section == "warnings" { "page" }}>
          <Icon name={icons.triangle_alert}/>"Warnings"
        </a>
      </nav>
    </header>
    <main>
      if library.is_unreadable {
        <p class="alert warning" role="alert">
          "What this browser had saved couldn't be read, so your shelf is empty and your warnings are off."
        </p>
      }
      children()
    </main>
    <dialog.ConfirmDialog/>
    <toasts.ToastList/>
    <tooltips.Tooltips/>
  </div>
}

view Lost() at else in Layout { <NotFound/> }

pub view NotFound() {
  <title>"Not found"</title>
  <div class="empty">
    <h1>"There's no such page"</h1>
    <a class="button" href="/">"Find a comic"</a>
  </div>
}
