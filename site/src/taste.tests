import ./samples { story }

test "reaching a murder in a series that she loves earns a heist nothing" {
  stories = [story("Palace", [(:food, 1), (:murder, 29)]), story("Job", [(:food, 1), (:heist, 1)])]
  var reader = Reader {}
  reader.read_to("Palace", each(28, 29))
  reader.set_opinion("Palace", :loved)
  all = reader.survey(stories)
  expect likenesses(all[1], all, reader).map(it => it.shared) == [[:everyday_life, :food]]
}
