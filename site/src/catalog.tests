test "no two series share an id or a title" {
  expect Set.of(all().map(one => one.listing.id)).size == all().size
  expect Set.of(all().map(one => one.listing.title)).size == all().size
}

test "every series has enough in its opening to be found by, and something left to discover" {
  for one in all() {
    opening = one.glimpse(0, []).tags
    whole = one.glimpse(one.listing.episodes, []).tags
    expect 3 <= opening.size < whole.size
    expect Set.of(whole.map(tag => tag.theme)).size == whole.size
  }
}

test "no tag begins after the last episode, where it would set off a false warning" {
  for one in all() {
    whole = one.glimpse(one.listing.episodes, Theme.all)
    expect whole.warnings == Theme.all.filter(theme => whole.has(theme))
  }
}

const words_for_death: List<Text> = [
  "dead", "death", "deaths", "die", "dies", "died", "dying", "kill", "kills", "killed", "killer",
  "murder", "murdered", "corpse", "corpses", "funeral", "grave", "afterlife", "undead",
]

fn speaks_of_death(text: Str) -> Bool {
  words = text.lower_ascii().chars.map(letter => if letter is 'a'..='z' { "{letter}" } else { " " })
  words.join("").words().any(word => words_for_death.has(word))
}

// A ghost alone doesn't count, but a zombie is a corpse.
test "a series has Death as soon as its title, its blurb or its zombies show the dead" {
  var untagged = List<Text>()
  for one in all() {
    listing = one.listing
    for bookmark in 0..=listing.episodes {
      known = one.glimpse(bookmark, [])
      shows_the_dead = speaks_of_death("{listing.title} {listing.blurb}") or known.has(:zombies)
      if shows_the_dead and not known.has(:death) {
        untagged.push(listing.id)
        break
      }
    }
  }

  expect untagged == []
}
