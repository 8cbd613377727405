// A field in which themes are picked by typing, and shown as chips.
import text_search
import unicode
import widgets/combobox { MultiSelect, Option }
import ./themes { Theme }

pub view ThemePicker(
  id: HtmlName,
  label: Str,
  example: Theme,  // For the hint in the empty field.
  chosen: [Theme],
  backspace_removes: Bool = true,  // Whether Backspace in the empty field removes the last chip.
  on.add: Theme,
  on.remove: Theme,
) {
  var typed = ""  // Without the spaces round it.
  var has_focus = false

  // Text that she types and leaves looks as if it's on, so she's reminded unless it really is. The
  // reminder has its words, and so its room, before it shows.
  live reminder = if @typed.is_empty() {
    ""
  } else {
    "\"{@typed}\" isn't on. Choose a theme from the list."
  }

  live is_typed_on = chosen.any(theme => theme.label.equals_no_case_ascii(@typed))
  live shows_reminder = not @has_focus and not @is_typed_on

  fn change(options: [Option]) {
    wanted = options.filter_map(theme_in)
    changed = Theme.all.filter(theme => chosen.has(theme) != wanted.has(theme))
    for theme in changed {
      if wanted.has(theme) { on.add(theme) } else { on.remove(theme) }
    }
  }

  <div class="field picker-{id}">
    <label class="bold-label" for={id}>{label}</label>
    <MultiSelect
      id={id}
      placeholder={if chosen.is_empty() { "e.g. {example.label}" }}
      no_options="No theme has that name."
      chosen={chosen.map(option_for)}
      options={offers_for(@typed, chosen)}
      on.search={@typed = unicode.trim(value)}
      on.focus={@has_focus = true}
      on.blur={@has_focus = false}
      on.change={change(value)}
      on.keydown={
        // MultiSelect removes a chip when Backspace bubbles up to it from the field. A key that's
        // stopped here never gets that far, but still deletes text.
        if event.key == "Backspace" and not backspace_removes { event.stop_propagation() }
      }
    />

    // This is drawn even while it's empty, or a screen reader would miss it.
    <p role="status" data-room-for={@reminder}>
      if @shows_reminder { {@reminder} }
    </p>
  </div>
}

fn option_for(theme: Theme) -> Option { Option { value: theme.name, label: theme.label } }

// An option that only takes up a place in the list. It holds no theme, so picking it does nothing.
fn stand_in(label: Str) -> Option { Option { value: "stand-in for {label}", label } }

// Returns none for a stand-in.
fn theme_in(option: Option) -> Theme? { Theme.from_name(option.value) }

// Enter takes the first option until she moves to another, so stand-ins keep it from taking a theme
// that she didn't name. One leads the list while nothing is typed. Another keeps the place of each
// chosen theme, which MultiSelect would leave out, or "Death" would then give "Death of a lead".
fn offers_for(typed: Str, chosen: [Theme]) -> List<Option> {
  fitting = Theme.all.filter(theme => text_search.contains(theme.label, typed))
  offers = fitting.map(theme => {
    if chosen.has(theme) { stand_in("{theme.label} (already chosen)") } else { option_for(theme) }
  })

  if typed.is_empty() { [stand_in("Choose a theme…")] + offers } else { offers }
}
