// The first screen, with the recommendations.
import ./app { Layout }
import ./cards { Cards }
import ./library
import ./recommend { Order, recommend }

view Finder(edit search: Text = "", edit order: Order = :best_match) at "/" in Layout {
  live results = recommend(library.glimpses, library.reader, @search, @order)

  <title>"Comics Without Spoilers"</title>
  <div class="results">
    <header>
      <h2 id="total" aria-live="polite">"{@results.matches.size} series for you"</h2>
      <input
        type="search"
        aria-label="Search"
        placeholder="Title, creator or theme"
        value={edit @search}
      />
      <select aria-label="Order" value={edit @order}>
        for choice in Order.all { <option value={choice.name}>{choice.label}</option> }
      </select>
    </header>
    <Cards id="matches" picks={@results.matches}/>
  </div>
}
