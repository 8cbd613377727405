// The bar above the results, with what a reader is seeking and avoiding.
import ./explain
import ./library
import ./theme_picker { ThemePicker }

pub view Filters() {
  live reader = library.reader

  <div class="filters panel">
    <ThemePicker
      id="seek"
      label="Looking for"
      example={:ghosts}
      chosen={@reader.themes_to(:seek)}
      on.add={library.take_stance(value, :seek)}
      on.remove={library.drop_stance(value, :seek)}
    />
    <ThemePicker
      id="avoid"
      label="Avoiding"
      example={:horror}
      chosen={@reader.themes_to(:avoid)}
      on.add={library.take_stance(value, :avoid)}
      on.remove={library.drop_stance(value, :avoid)}
    />
    <div class="field free">
      <div class="caption">
        <label class="bold-label" for="free">"Free episodes left"</label>
        <output for="free">
          if @reader.min_free == 0 { "Any" } else { "{@reader.min_free}+" }
        </output>
      </div>
      <input
        id="free"
        type="range"
        min="0"
        max="50"
        value={@reader.min_free}
        on.input={library.set_min_free(value)}
      />
    </div>
    if not @reader.heads_ups.is_empty() {
      <label class="bold-label only-clear">
        <input
          type="checkbox"
          checked={@reader.only_clear}
          on.change={library.set_only_clear(checked)}
        />
        "Only if the free episodes are clear"
      </label>
    }
    <Reach/>
  </div>
  for theme in @reader.themes_to(:seek) {
    broad = @reader.avoided_over(theme) else continue
    <p class="alert warning" role="alert">
      "Nothing can match, because {theme.label} comes under {broad.label}, which you're avoiding."
    </p>
  }
}

// Nobody should take an avoided theme for a promise about the whole run.
view Reach() {
  warnings = library.reader.warnings.keys()
  is_avoiding = not library.reader.themes_to(:avoid).is_empty()

  if warnings.is_empty() and not is_avoiding { return }
  <p class="reach">
    if is_avoiding {
      "Avoiding covers only the episodes that you can know about. "
    }
    if warnings.is_empty() {
      "To check whole runs, " <a href="/warnings">"turn on a warning"</a> "."
    } else {
      "Whole runs are checked for " <a href="/warnings">{explain.listed(warnings)}</a> "."
    }
  </p>
}
