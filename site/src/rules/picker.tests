import ../fixtures { each_of, explorable, is_answerable, padded_in_c }
import ./convention { Dimensions, Extent, c }
import ./habit { Habit }
import ./lesson
import ./question { Kind }

test "a question that has been seen gives way to a new one" {
  topic = Topic { kind: :slice, dimensions: 2, stated: c }
  first = lesson.pick(topic, [], 7)
  expect lesson.pick(topic, [first], 7) != first
}

test "a question that has been seen is asked again sooner than one of another size" {
  topic = Topic { kind: :locate, dimensions: 2, stated: c }
  first = lesson.pick(topic, [], 1, near: flat(3, 5))
  expect lesson.pick(topic, [first], 2, near: flat(3, 5)) == first
}

fn flat(first: Extent, second: Extent) -> Extents { Extents { first, second } }

// The sizes of the element, the slice and the loops, whatever the seed.
fn sizes_near(stated: Convention, wanted: Extents) -> List<Text> {
  Kind.all.map(kind => {
    topic = Topic { kind, dimensions: 2, stated }
    sizes = List.filled_by(20, seed => lesson.pick(topic, [], seed, near: wanted).extents)
    candidates.all_extents(2)
      .filter(size => sizes.has(size))
      .map(size => "{size.first}×{size.second}")
      .join(" ")
  })
}

test sizes_near {
  c, flat(3, 5)           => ["3×5", "3×5", "3×5"]
  // Reversing a square's size changes nothing, but its loops still show the order.
  c, flat(6, 6)           => ["5×6 6×5", "5×6 6×5", "6×6"]
  // No element of so small an array tells the mistakes apart.
  c, flat(2, 3)           => ["3×4", "2×3", "2×3"]
  // Rows of 4 would have no padding.
  padded_in_c, flat(6, 4) => ["4×5", "6×2", "6×3"]
}

fn written(size: Extents) -> List<Int> {
  if size.third is some(third) {
    [size.first, size.second, third]
  } else {
    [size.first, size.second]
  }
}

fn steps_between(a: Extents, b: Extents) -> Int {
  var steps = 0
  for axis, length in written(a) {
    steps += max(length, written(b)[axis]) - min(length, written(b)[axis])
  }

  steps
}

// Every size whose memory and picture can be read, however few its elements or long its axes.
fn sizes_that_fit(stated: Convention, dimensions: Dimensions) -> List<Extents> {
  var sizes = List<Extents>()
  for first in 2..=6 {
    for second in 2..=6 {
      if dimensions == 2 {
        sizes.push(Extents { first, second })
      } else {
        for third in 2..=6 { sizes.push(Extents { first, second, third }) }
      }
    }
  }

  sizes.filter(
    size => stated.layout(size).positions().size <= 36 and size.second * (size.third else 1) <= 12
  )
}

fn has_a_lesson(extents: Extents, topic: Topic, blamed: [Habit]) -> Bool {
  (stated, stored) = (topic.stated, topic.stated.layout(extents))
  if stored.packing == :padded and stored.shape.length(stored.fastest()) == 4 { return false }
  candidates.requests(topic.kind, stored).any(request => {
    asked = Question { extents, stated, request }
    asked.takes_every_stride()
      and lesson.marks_each_wrong(asked, watch_list.conventions_to_catch(stated))
      and lesson.exposes_each(asked, blamed)
      and lesson.tells_mix_ups_apart(asked)
  })
}

test "for every array in Explore, no size that has a lesson is closer than the one that's asked" {
  set_time_limit(120s)
  (stated, dimensions) = each_of(explorable())
  sizes = sizes_that_fit(stated, dimensions)
  cases: List<(Kind, List<Habit>)> = [
    (:locate, []),
    (:slice, []),
    (:slice, habit.all),
    (:loops, habit.all),
  ]
  for (kind, blamed) in cases {
    topic = Topic { kind, dimensions, stated }
    usable = sizes.filter(size => has_a_lesson(size, topic, blamed))
    for seed, wanted in sizes {
      if wanted.third is some(third) and (wanted.first > 3 or wanted.second > 4 or third > 3) {
        continue
      }

      asked = lesson.pick(topic, [], seed, blamed: blamed, near: wanted)
      expect usable.has(asked.extents) and is_answerable(asked)
      expect usable.map(size => steps_between(size, wanted)).min()
        == steps_between(asked.extents, wanted)
    }
  }
}
