import ./made_up { story }
import ./outline { covers }

test "reaching a murder in a series that she loves earns a heist nothing" {
  stories = [story("Palace", [(:food, 1), (:murder, 29)]), story("Job", [(:food, 1), (:heist, 1)])]
  var reader = Reader {}
  reader.read_to("Palace", each(28, 29))
  reader.set_opinion("Palace", :loved)
  all = reader.survey(stories)
  expect likenesses(all[1], all, reader).map(it => it.shared) == [[:everyday_life, :food]]
}

test "no tag at or beneath violence, death, abuse or illness makes two series more alike" {
  grim = [Theme.violence, Theme.death, Theme.abuse, Theme.illness]
  for added in Theme.all.filter(theme => grim.any(broad => covers(broad, theme))) {
    for other in Theme.all {
      a = story("A", [(:food, 1), (added, 1)])
      b = story("B", [(:food, 1), (other, 1)])
      seen = Reader {}.survey([a, b])
      expect shared_themes(seen[0], seen[1]) == [:everyday_life, :food]
      expect shared_themes(seen[1], seen[0]) == [:everyday_life, :food]
    }
  }
}
