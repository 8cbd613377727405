// The screen on which a reader opts into warnings, which are the only way to look past a bookmark.
import ./app { Layout }
import ./library
import ./objections { covering_warning }
import ./reader { Response }
import ./theme_picker { ThemePicker }
import ./themes { Theme }

const choices: List<(Text, Response?)> = [("Off", none), ("Flag", :flag), ("Hide", :hide)]

view Warnings() at "/warnings" in Layout {
  <title>"Warnings · Comics Without Spoilers"</title>
  <div class="page">
    <hgroup>
      <h1>"Some things are worth a spoiler"</h1>
      <p>
        "A warning is checked across a series' whole run, even past your bookmark. "
        "It tells you that the theme comes up, but not when or how. "
        <b>"Flag"</b>
        " marks those series, and "
        <b>"Hide"</b>
        " keeps them out of your recommendations. "
        "Warnings go by the tags, and a ghost alone doesn't count as Death."
      </p>
      <p>
        "A warning's "
        <b>"Heads-up"</b>
        " reveals two more things about each series: whether the theme begins in the free episodes, "
        "and whether it's coming in your stretch of ten episodes (1–10, 11–20 and so on)."
      </p>
    </hgroup>
    <div class="families">
      for broad in themes.sensitive {
        <section class="panel" aria-label={broad.label}>
          <Warning theme={broad} class="broad"/>
          for narrow in broad.children() { <Warning theme={narrow}/> }
        </section>
      }
      <OtherWarnings/>
    </div>
  </div>
}

view OtherWarnings() {
  live chosen = library.reader.warnings.keys()

  <section class="panel others">
    <ThemePicker
      id="warn"
      label="Any theme can be a warning"
      example={:infidelity}
      chosen={@chosen}
      backspace_removes={false}
      on.add={library.add_warning(value)}
      on.remove={library.set_warning(value, none)}
    />
    for theme in @chosen if not theme.is_sensitive() { <Warning theme={theme}/> }
  </section>
}

view Warning(theme: Theme, ...div) {
  <div class="setting" data-warning={theme.name} ...>
    <span><b>{theme.label}</b><small>{effect_of(theme)}</small></span>
    <div class="segmented" role="group" aria-label="Warning for {theme.label}">
      for (label, response) in choices key label {
        <button
          class.on={response is not none}
          aria-label="{label}: {theme.label}"
          aria-pressed={library.reader.warnings.get(theme) == response}
          on.click={library.set_warning(theme, response)}
        >
          {label}
        </button>
      }
    </div>
    if library.reader.warnings.has(theme) {
      <label class="heads-up">
        <input
          type="checkbox"
          role="switch"
          aria-label="Heads-up: {theme.label}"
          checked={library.reader.heads_ups.has(theme)}
          on.change={library.set_heads_up(theme, checked)}
        />
        "Heads-up"
      </label>
    }
  </div>
}

// A warning that's off has no count, since even that would say something about what's coming.
fn effect_of(theme: Theme) -> Text {
  if not library.reader.warnings.has(theme) {
    if covering_warning(theme, library.reader) is some(broad) { return "Covered by {broad.label}" }
    if library.reader.avoided_over(theme) is none { return "" }
    return "Avoided only as far as you know. Choose Hide to check whole runs."
  }

  count = library.glimpses.count(glimpse => glimpse.warnings.has(theme))
  if library.reader.avoided_over(theme) is some(avoided) {
    return "In {count} series, hidden since you're avoiding {avoided.label}"
  }

  "In {count} series"
}
