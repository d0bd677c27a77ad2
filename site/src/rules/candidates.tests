import ../fixtures { each_of, is_answerable }

// A diagnostic question is one of these, whatever its seed.
test "every question that could be chosen can be answered" {
  topic = Topic {
    kind: each(Kind.locate, Kind.slice, Kind.loops),
    dimensions: each(2, 3),
    stated: each_of(convention.all),
  }

  expect on_topic(topic, :large_enough).all(asked => is_answerable(asked))
}
