import ./outline { covers }

fn implied_by(theme: Theme) -> List<Theme> { Theme.all.filter(broad => theme.implies(broad)) }

test "each theme has just what the outline puts beneath it" {
  for broad in Theme.all {
    expect Theme.all.filter(it => it.implies(broad)) == Theme.all.filter(it => covers(broad, it))
  }
}

test "a theme implies everything above it, however far up" {
  expect implied_by(:gumiho) == [:fantasy, :supernatural, :folklore, :gumiho]
}

test "a theme with several parents implies each of their lines" {
  expect implied_by(:murder) == [:suspense, :crime, :violence, :death, :murder]
}

test "a broad theme implies none of its children" {
  expect implied_by(:death) == [:death]
  expect Theme.death.children() == [:death_of_a_lead, :animal_death, :murder, :suicide]
}

expect Theme.murder.is_sensitive() and not Theme.crime.is_sensitive()

test "the sensitive themes are violence, death, abuse, illness and those beneath them" {
  for theme in Theme.all {
    expect theme.is_sensitive()
      == [Theme.violence, :death, :abuse, :illness].any(broad => covers(broad, theme))
  }
}
