// Every theme under its broader ones, with a count and buttons to seek or avoid it.
import icons { Icon }
import extra/tree_view { Item, Row, Tree }
import ./library
import ./reader { Stance }
import ./recommend { Results }
import ./themes { Theme }

const items: List<Item> = themes.broadest.map(theme => branch(theme, ""))

// A theme is listed under each of its parents, so a row's id is its whole path.
fn branch(theme: Theme, path: Str) -> Item {
  id = "{path}/{theme.name}"
  Item { id, label: theme.label, children: theme.children().map(child => branch(child, id)) }
}

fn theme_in(row: Row) -> Theme {
  Theme.from_name(row.id.cut_last('/').1 else "") else panic("a row's id ends with its theme")
}

pub view ThemeTree(results: Results) {
  <Tree class="theme-tree" items={items} label="Themes">
    view text(row) {
      <Name theme={theme_in(row)} count={results.count_with(theme_in(row))}/>
    }
    view buttons(row) { <Buttons theme={theme_in(row)}/> }
  </Tree>
}

view Name(theme: Theme, count: Int) {
  <span
    class="name"
    class.absent={count == 0}
    class.sought={library.reader.stances.get(theme) == :seek}
    class.avoided={library.reader.avoided_over(theme) is not none}
  >
    {theme.label}
  </span>
  <span class="count" data-theme={theme.name}>"{count}"</span>
}

view Buttons(theme: Theme) {
  live stance = library.reader.stances.get(theme)

  fn press(pressed: Stance) {
    if @stance == pressed {
      library.drop_stance(theme, pressed)
    } else {
      library.take_stance(theme, pressed)
    }
  }

  <button
    class="seek"
    aria-label="Look for {theme.label}"
    data-tip="Look for this"
    aria-pressed={@stance == :seek}
    on.click={press(:seek)}
  >
    <Icon name={icons.plus}/>
  </button>
  <button
    class="avoid"
    aria-label="Avoid {theme.label}"
    data-tip="Avoid this and all beneath it"
    aria-pressed={@stance == :avoid}
    on.click={press(:avoid)}
  >
    <Icon name={icons.ban}/>
  </button>
}
