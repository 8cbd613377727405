import ./made_up { story }

fn diner() -> Series {
  story("Diner", [(:betrayal, 20), (:ghosts, 3), (:food, 1), (:pets, 4), (:animal_death, 39)])
}

fn known_at(progress: Progress) -> List<Theme> {
  diner().glimpse(progress, []).tags.map(tag => tag.theme)
}

test "the opening is known before she starts, and while she's still in it" {
  expect known_at(each(0, 1, 3)) == [:food, :ghosts]
}

test "a tag appears at its episode, and not one sooner" {
  expect known_at(4) == [:food, :ghosts, :pets]
  expect known_at(19) == [:food, :ghosts, :pets]
  expect known_at(20) == [:food, :ghosts, :pets, :betrayal]
}

test "a warning covers the whole run, and names only what she asked about" {
  glimpse = diner().glimpse(0, [:death, :violence])
  expect glimpse.warnings == [:death]
  expect not glimpse.has(:death) and not glimpse.has(:animal_death)
}

test "a narrow warning isn't set off by its siblings" {
  expect diner().glimpse(0, [:murder]).warnings.is_empty()
}

test "free episodes run down to none" {
  expect [0, 9, 10, 25].map(progress => diner().glimpse(progress, []).free_left()) == [10, 1, 0, 0]
}

test "a bookmark past the end counts as the last episode" {
  glimpse = diner().glimpse(999, [])
  expect glimpse.progress == 40 and glimpse.is_finished()
}

expect story("One-shot", [], episodes: 1, free: 1).glimpse(0, []).horizon() == 1
