fn implied_by(theme: Theme) -> List<Theme> { Theme.all.filter(broad => theme.implies(broad)) }

test "a theme implies everything above it, however far up" {
  expect implied_by(:gumiho) == [:fantasy, :supernatural, :folklore, :gumiho]
}

test "a theme with several parents implies each of their lines" {
  expect implied_by(:murder) == [:suspense, :crime, :violence, :death, :murder]
}

test "a broad theme implies none of its children" {
  expect implied_by(:death) == [:death]
  expect Theme.death.children() == [:death_of_a_lead, :animal_death, :murder, :suicide]
}

expect Theme.murder.is_sensitive() and not Theme.crime.is_sensitive()
