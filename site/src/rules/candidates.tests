import ../fixtures { each_of, is_answerable }

// A diagnostic question is one of these, whatever its seed.
test "every question that could be chosen can be answered" {
  topic = Topic {
    kind: each(Kind.locate, Kind.slice, Kind.loops),
    dimensions: each(2, 3),
    stated: each_of(convention.all),
  }

  expect on_topic(topic, :large_enough).all(asked => is_answerable(asked))
}

test "no array is over 12 columns wide, and only a quiz's has fewer than 12 elements" {
  topic = Topic { kind: :loops, dimensions: each(2, 3), stated: each_of(convention.all) }
  large = on_topic(topic, :large_enough)
  for asked in on_topic(topic, :however_small) {
    shape = asked.layout().shape
    expect shape.j * (shape.k else 1) <= 12 and large.has(asked) == (shape.count() >= 12)
  }
}
