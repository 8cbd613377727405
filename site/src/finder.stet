// The first screen, with the filters and the recommendations.
import icons { Icon }
import ./app { Layout }
import ./cards { Cards }
import ./filters { Filters }
import ./library
import ./reasons { LeftOut }
import ./recommend { Order, Results, recommend }
import ./theme_tree { ThemeTree }
import ./welcome { Welcome }

view Finder(edit search: Text = "", edit order: Order = :best_match) at "/" in Layout {
  live results = recommend(library.glimpses, library.reader, @search, @order)

  fn clear() {
    @search = ""
    library.clear_filters()
  }

  <title>"Comics Without Spoilers"</title>
  if library.reader.shelf.is_empty() { <Welcome/> }
  <div class="finder">
    <Themes results={@results}/>
    <div class="results" tabindex="-1">
      <Filters/>
      <header>
        <div class="total">
          <h2 aria-live="polite">"{@results.matches.size} series for you"</h2>
          if library.reader.has_filters() or not @search.is_empty() {
            <button class="link" on.click={clear()}>"Clear filters"</button>
          }
        </div>
        <input type="search" aria-label="Search" placeholder="Title or theme" value={edit @search}/>
        <select aria-label="Order" value={edit @order}>
          for choice in Order.all { <option value={choice.name}>{choice.label}</option> }
        </select>
      </header>
      if @results.matches.is_empty() {
        <p class="empty">
          "Nothing fits all of that, going by the episodes that you can know about."
        </p>
      }
      <Cards id="matches" picks={@results.matches}/>
      if not @results.near_misses.is_empty() {
        <h2 class="near">"{@results.near_misses.size} with some of what you're looking for"</h2>
        <Cards id="near-misses" picks={@results.near_misses}/>
      }
      if not @results.left_out.is_empty() { <LeftOut picks={@results.left_out}/> }
    </div>
  </div>
}

// On a narrow screen, the tree is folded away behind a button.
view Themes(results: Results) {
  var is_open = false

  <aside class="panel" class.open={@is_open}>
    <h2>"Themes"</h2>
    <button class="ghost unfold" aria-expanded={@is_open} on.click={@is_open = not @is_open}>
      "Browse themes" <Icon name={if @is_open { icons.chevron_up } else { icons.chevron_down }}/>
    </button>
    <div class="folded">
      <p>"The counts leave out whatever you haven't reached."</p>
      <ThemeTree results={results}/>
    </div>
  </aside>
}
