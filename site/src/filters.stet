// The bar above the results, with what a reader is seeking and avoiding.
import ./library
import ./theme_picker { ThemePicker }

pub view Filters() {
  live reader = library.reader

  <div class="filters panel">
    <ThemePicker
      id="seek"
      label="Looking for"
      placeholder="Ghosts, food…"
      chosen={@reader.themes_to(:seek)}
      on.toggle={library.toggle_stance(value, :seek)}
    />
    <ThemePicker
      id="avoid"
      label="Avoiding"
      placeholder="Horror, romance…"
      chosen={@reader.themes_to(:avoid)}
      on.toggle={library.toggle_stance(value, :avoid)}
    />
    <div class="field">
      <div class="caption">
        <label for="free">"Free episodes left"</label>
        <output for="free">
          if @reader.min_free == 0 { "Any" } else { "{@reader.min_free}+" }
        </output>
      </div>
      <input
        id="free"
        type="range"
        min="0"
        max="50"
        value={@reader.min_free}
        on.input={library.set_min_free(value)}
      />
    </div>
  </div>
  for theme in @reader.themes_to(:seek) {
    broad = @reader.avoided_over(theme) else continue
    <p class="alert warning" role="alert">
      "Nothing can match, because {theme.label} comes under {broad.label}, which you're avoiding."
    </p>
  }
}
