// A field in which themes are picked by typing, and shown as chips.
import text_search
import unicode
import widgets/combobox { MultiSelect, Option }
import ./themes { Theme }

pub view ThemePicker(
  id: HtmlName,
  label: Str,
  example: Theme,  // For the hint in the empty field.
  chosen: [Theme],
  backspace_removes: Bool = true,  // Whether Backspace in the empty field removes the last chip.
  on.add: Theme,
  on.remove: Theme,
) {
  var typed = ""  // Without the spaces round it.
  var has_focus = false
  live reminder = if @typed.is_empty() {
    ""
  } else {
    "\"{@typed}\" isn't on. Choose a theme from the list."
  }

  fn change(options: [Option]) {
    changed = Theme.all.filter(theme => chosen.has(theme) != options.has(option_for(theme)))
    for theme in changed {
      if options.has(option_for(theme)) { on.add(theme) } else { on.remove(theme) }
    }
  }

  <div class="field picker-{id}">
    <label class="bold-label" for={id}>{label}</label>
    <MultiSelect
      id={id}
      placeholder={if chosen.is_empty() { "e.g. {example.label}" }}
      no_options="No theme has that name."
      chosen={chosen.map(option_for)}
      options={offers_for(@typed, chosen)}
      on.search={@typed = unicode.trim(value)}
      on.focus={@has_focus = true}
      on.blur={@has_focus = false}
      on.change={change(value)}
      on.keydown={
        if event.key == "Backspace" and not backspace_removes { event.stop_propagation() }
      }
    />

    // This is drawn even while it's empty, or a screen reader would miss it.
    <p role="status" data-room-for={@reminder}>
      if not @has_focus and not chosen.any(theme => theme.label.equals_no_case_ascii(@typed)) {
        {@reminder}
      }
    </p>
  </div>
}

fn option_for(theme: Theme) -> Option { Option { value: theme.name, label: theme.label } }

// Enter takes the first option until she moves to another. So with nothing typed, the first is a
// prompt, and picking that does nothing.
fn offers_for(typed: Str, chosen: [Theme]) -> List<Option> {
  fitting = Theme.all.filter(theme => text_search.contains(theme.label, typed))
  offers = fitting.map(theme => offer_of(theme, chosen))
  if typed.is_empty() {
    [Option { value: "no theme", label: "Choose a theme…" }] + offers
  } else {
    offers
  }
}

// MultiSelect leaves a chosen theme out of its list, where Enter would then take the next one, such
// as "Death of a lead" for "Death". So a stand-in keeps its place, and picking that does nothing.
fn offer_of(theme: Theme, chosen: [Theme]) -> Option {
  if not chosen.has(theme) { return option_for(theme) }
  Option { value: "chosen {theme.name}", label: "{theme.label} (already chosen)" }
}
