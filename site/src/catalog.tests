test "no two series share an id or a title" {
  expect Set.of(all().map(one => one.listing.id)).size == all().size
  expect Set.of(all().map(one => one.listing.title)).size == all().size
}

test "every series has enough in its opening to be found by, and something left to discover" {
  for one in all() {
    opening = one.glimpse(0, []).tags
    whole = one.glimpse(one.listing.episodes, []).tags
    expect 3 <= opening.size < whole.size
    expect Set.of(whole.map(tag => tag.theme)).size == whole.size
  }
}

test "no tag begins after the last episode, where it would set off a false warning" {
  for one in all() {
    whole = one.glimpse(one.listing.episodes, Theme.all)
    expect whole.warnings == Theme.all.filter(theme => whole.has(theme))
  }
}
