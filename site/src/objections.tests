import ./made_up { story }
import ./reader { Bookmark }

fn verdict(reader: Reader) -> Objection? {
  fox = story("fox", [(:gumiho, 1), (:murder, 20), (:animal_death, 39)])
  objection_to(reader.survey([fox])[0], reader)
}

fn avoiding(theme: Theme) -> Reader { Reader { stances: Map.of([theme], it => (it, :avoid)) } }

test "avoiding a broad theme rules out a tag three levels beneath it" {
  expect verdict(avoiding(:fantasy)) == :avoided(:fantasy, Tag { theme: :gumiho, from: 1 })
  expect verdict(avoiding(:dokkaebi)) is none
}

test "an avoided theme counts only once she has reached it, by any of its parents" {
  parent = each(Theme.crime, Theme.violence, Theme.death)
  var reader = avoiding(parent)
  reader.read_to("fox", 19)
  expect verdict(reader) is none
  reader.read_to("fox", 20)
  expect verdict(reader) == :avoided(parent, Tag { theme: :murder, from: 20 })
}

test "a warning hides a series only if she asked for that" {
  var reader = Reader {}
  reader.warnings[:death] = :flag
  expect verdict(reader) is none
  reader.warnings[:death] = :hide
  expect verdict(reader) == :warned(:death)
}

test "a warning beneath an avoided theme hides the series" {
  var reader = avoiding(:death)
  reader.warnings[:animal_death] = :flag
  expect verdict(reader) == :warned(:animal_death)
}

test "a broad warning can't be used to find out which narrower theme is coming" {
  var reader = avoiding(:animal_death)
  reader.warnings[:death] = :flag
  expect verdict(reader) is none
}

test "free episodes are counted from her bookmark" {
  var reader = Reader { min_free: 6 }
  reader.read_to("fox", 4)
  expect verdict(reader) is none
  reader.read_to("fox", 5)
  expect verdict(reader) == :too_few_free
}

test "a series that she has finished or dropped isn't recommended" {
  var reader = Reader {}
  reader.read_to("fox", 40)
  expect verdict(reader) == :finished
  reader.shelf["fox"] = Bookmark { episode: 2, opinion: :dropped }
  expect verdict(reader) == :dropped
}

test "a theme that she avoids is covered by the first broader warning that hides" {
  var reader = Reader {}
  for broad in [Theme.death, Theme.crime, Theme.violence] { reader.add_warning(broad) }
  expect covering_warning(:murder, reader) == :death
  reader.take_stance(:murder, :avoid)
  expect covering_warning(:murder, reader) is none
  reader.set_warning(:violence, :hide)
  expect covering_warning(:murder, reader) == :violence

  // A flag hides too, if she avoids its theme.
  reader.take_stance(:suspense, :avoid)
  expect covering_warning(:murder, reader) == :crime
}

test "a heads-up rules out a series whose theme begins by the last free episode, and no other" {
  var reader = Reader {}
  reader.set_heads_up(:death, true)
  reader.add_warning(:violence)
  stories = [10, 11].map(from => story("a", [(:gore, 5), (:suicide, from)], free: 10))
  reader.read_to("a", each(0, 10, 25))
  expect reader.survey(stories).all(it => objection_to(it, reader) is none)
  reader.set_only_clear(true)
  expect reader.survey(stories).map(it => objection_to(it, reader)) == [:in_free(:death), none]
}

test "a heads-up's reason names her first, after avoiding and hiding and before the rest" {
  stories = [story("a", [(:food, 1), (:murder, 9), (:war, 30)])]
  var reader = Reader { min_free: 50 }
  reader.shelf["a"] = Bookmark { episode: each(5, 40), opinion: each(:liked, :dropped) }
  for theme in [Theme.war, Theme.death, Theme.violence] { reader.add_warning(theme) }
  for theme in [Theme.violence, Theme.death, Theme.war] { reader.set_heads_up(theme, true) }
  reader.set_only_clear(true)
  expect objection_to(reader.survey(stories)[0], reader) == :in_free(:death)
  reader.set_warning(:war, :hide)
  expect objection_to(reader.survey(stories)[0], reader) == :warned(:war)
  reader.take_stance(:food, :avoid)
  expect objection_to(reader.survey(stories)[0], reader) is some(:avoided(:food, _))
}
