import ../fixtures {
  explorable, halo_in_c, halo_in_fortran, is_answerable, padded_in_c, padded_in_fortran,
}
import ./by_hand
import ./convention { Dimensions, c, fortran }
import ./diagnostic
import ./question { Kind }

test "every lesson has a question on its own topic" {
  topic = Topic {
    kind: each(Kind.locate, Kind.slice, Kind.loops),
    dimensions: each(2, 3),
    stated: each(c, fortran),
  }

  asked = lesson(topic, [], each(0..5))
  expect asked.kind() == topic.kind and asked.stated == topic.stated and is_answerable(asked)
  expect asked.layout().shape.axes().size == topic.dimensions
}

// Fewer suspects only let more questions through, and every slip is always suspected. So this shows
// that `lesson` never gives up.
test "every lesson has a question for someone who has had every mix-up" {
  topic = Topic {
    kind: each(Kind.locate, Kind.slice, Kind.loops),
    dimensions: each(2, 3),
    stated: each(c, fortran),
  }

  expect is_answerable(lesson(topic, [], 1, blamed: convention.plain))
}

test "a question that has been seen gives way to a new one" {
  topic = Topic { kind: :slice, dimensions: 2, stated: c }
  first = lesson(topic, [], 7)
  expect lesson(topic, [first], 7) != first
}

test "no single mistake gets a lesson's element or slice right" {
  topic = Topic {
    kind: each(Kind.locate, Kind.slice),
    dimensions: each(2, 3),
    stated: each(c, fortran),
  }

  asked = lesson(topic, [], each(0..20))
  mistakes = watch_list.single_mistakes(topic.stated)
  expect mistakes.count(mistake => asked.answer_under(mistake) != asked.right_answer()) == 7
}

test "someone who reads a lesson as the other language never gets it right" {
  (stated, other) = each((c, fortran), (fortran, c))
  topic = Topic { kind: each(Kind.locate, Kind.slice, Kind.loops), dimensions: each(2, 3), stated }
  for seed in 0..50 {
    asked = lesson(topic, [], seed)
    expect asked.answer_under(other) != asked.right_answer()
    expect asked.answer_under(Convention { ..other, first_position: 1 }) != asked.right_answer()
  }
}

test "A[2][5] of a 4 × 6 array is no lesson, since Fortran also puts it at 17" {
  asked = Question {
    extents: Extents { first: 4, second: 6 },
    stated: c,
    request: :locate(layout.Element { i: 2, j: 5 }),
  }

  expect asked.right_answer() == :positions([17])
    and asked.answer_under(fortran) == :positions([17])
  expect suits_lesson(asked, watch_list.single_mistakes(c))
    and not suits_lesson(asked, watch_list.other_language(c))
}

test "someone who forgets to multiply two lengths doesn't get a question in three dimensions right" {
  topic = Topic { kind: each(Kind.locate, Kind.slice), dimensions: 3, stated: fortran }
  for seed in 0..20 {
    follow_up =
      diagnostic.pick(topic, :convention(Convention { ..fortran, sizing: :one_shorter }), [], seed)
    for asked in [lesson(topic, [], seed), follow_up] {
      (rows, columns) = (asked.extents.first, asked.extents.second)
      picked = asked.targets().map(at => {
        sheet = at.k else panic("it has only two dimensions")
        (at.i - 1) + (at.j - 1) * rows + (sheet - 1) * columns
      })

      expect asked.right_answer() != :positions(picked)
    }
  }
}

test "someone who only numbers memory from 1 isn't told of swapped axes in the first lesson" {
  for seed in 0..50 {
    asked = lesson(Topic { kind: :locate, dimensions: 2, stated: c }, [], seed)
    answer = asked.answer_under(Convention { ..c, first_position: 1 })
    expect diagnosis.diagnose(asked, answer)
      != :right_under(Convention { ..c, order: :column_major })
  }
}

// Each way to make just one mistake in C or Fortran, and what it's called.
fn named_mistakes(stated: Convention) -> List<(Convention, convention.MixUp)> {
  other = if stated == c { fortran } else { c }
  [
    (Convention { ..stated, order: other.order }, :swapped_axes),
    (Convention { ..stated, order: other.order, sizing: :reversed }, :swapped_axes),
    (Convention { ..stated, first_index: other.first_index }, :wrong_origin),
    (Convention { ..stated, first_position: 1 }, :wrong_origin),
    (Convention { ..stated, sizing: :reversed }, :miscounted_strides),
    (Convention { ..stated, sizing: :one_shorter }, :miscounted_strides),
    (Convention { ..stated, sizing: :one_longer }, :miscounted_strides),
  ]
}

test "a single mistake in a lesson's element or slice is called by its own name" {
  set_time_limit(120s)
  stated = each(c, fortran)
  topic = Topic { kind: each(Kind.locate, Kind.slice), dimensions: each(2, 3), stated }
  for seed in 0..50 {
    asked = lesson(topic, [], seed)
    for (habit, name) in named_mistakes(stated) {
      expect diagnosis.diagnose(asked, asked.answer_under(habit)) is :right_under(blamed)
        and stated.mix_ups(blamed) == [name]
    }
  }
}

test "reading a lesson's element or slice as the other language is called just that" {
  set_time_limit(120s)
  (stated, other) = each((fortran, c), (c, fortran))
  topic = Topic { kind: each(Kind.locate, Kind.slice), dimensions: each(2, 3), stated }
  for seed in 0..50 {
    asked = lesson(topic, [], seed)
    expect diagnosis.diagnose(asked, asked.answer_under(other)) is :right_under(blamed)
      and stated.mix_ups(blamed) == [:swapped_axes, :wrong_origin]
  }
}

test "counting everything from 1 to find an element in C is called a wrong origin" {
  from_one = Convention { ..c, first_index: 1, first_position: 1 }
  topic = Topic { kind: :locate, dimensions: each(2, 3), stated: c }
  for seed in 0..50 {
    asked = lesson(topic, [], seed)
    expect diagnosis.diagnose(asked, asked.answer_under(from_one)) is :right_under(blamed)
      and c.mix_ups(blamed) == [:wrong_origin]
  }
}

test "a slip in a lesson's 3D element or slice is called by its own name" {
  set_time_limit(120s)
  stated = each(c, fortran)
  topic = Topic { kind: each(Kind.locate, Kind.slice), dimensions: 3, stated }
  for seed in 0..20 {
    asked = lesson(topic, [], seed)
    for (answer, name) in by_hand.named_slips(asked) {
      expect diagnosis.diagnose(asked, answer).blamed() is some(blamed)
        and blamed.mix_ups(stated) == [name]
    }
  }
}

test "in any 3D element or slice, a slip that shows is put down to just one mistake" {
  set_time_limit(120s)
  stated = convention.all[each(0..32)]
  topic = Topic { kind: each(Kind.locate, Kind.slice), dimensions: 3, stated }
  for asked in candidates.on_topic(topic, :large_enough) {
    for (answer, _) in by_hand.named_slips(asked) {
      expect answer == asked.right_answer()
        or (diagnosis.diagnose(asked, answer).blamed() is some(blamed)
          and blamed.mistake_count(stated) == 1)
    }
  }
}

test "no lesson asks for A[1][1][2] or A(1,2,2), since swapping two indices gets them right" {
  set_time_limit(120s)
  (stated, element) =
    each((c, layout.Element { i: 1, j: 1, k: 2 }), (fortran, layout.Element { i: 1, j: 2, k: 2 }))
  for seed in 0..50 {
    expect lesson(Topic { kind: :locate, dimensions: 3, stated }, [], seed).request
      != :locate(element)
  }
}

const halos_and_padding = [halo_in_c, halo_in_fortran, padded_in_c, padded_in_fortran]

test "every lesson on halos or padding has a question when all 64 conventions have been blamed" {
  topic = Topic { kind: Kind.all[each(0..3)], dimensions: 2, stated: halos_and_padding[each(0..4)] }
  asked = lesson(topic, [], 1, blamed: convention.all)
  expect is_answerable(asked) and asked.kind() == topic.kind
  expect topic.kind == :loops
    or convention.all.count(theirs => asked.answer_under(theirs) == asked.right_answer()) == 1
}

test "in a lesson with a halo or padding, each single mistake is called by its own name" {
  set_time_limit(120s)
  (stated, reversed) = each(
    (halo_in_c, convention.Sizing.reversed_with_halo),
    (halo_in_fortran, convention.Sizing.reversed_with_halo),
    (padded_in_c, convention.Sizing.reversed_padded),
    (padded_in_fortran, convention.Sizing.reversed_padded),
  )
  order: layout.Order = if stated.order == :row_major { :column_major } else { :row_major }
  mistakes: List<(Convention, convention.MixUp)> = [
    (Convention { ..stated, order }, :swapped_axes),
    (Convention { ..stated, order, sizing: reversed }, :swapped_axes),
    (Convention { ..stated, first_index: 1 - stated.first_index }, :wrong_origin),
    (Convention { ..stated, first_position: 1 }, :wrong_origin),
    (Convention { ..stated, sizing: reversed }, :miscounted_strides),
    (Convention { ..stated, sizing: :as_written }, :miscounted_strides),
    (Convention { ..stated, sizing: :reversed }, :miscounted_strides),
    (Convention { ..stated, sizing: :one_shorter }, :miscounted_strides),
    (Convention { ..stated, sizing: :one_longer }, :miscounted_strides),
  ]
  topic = Topic { kind: each(Kind.locate, Kind.slice), dimensions: 2, stated }
  for seed in 0..30 {
    asked = lesson(topic, [], seed)
    for (theirs, name) in mistakes {
      expect diagnosis.diagnose(asked, asked.answer_under(theirs)) is :right_under(blamed)
        and stated.mix_ups(blamed) == [name]
        and (blamed.sizing == :as_written) == (theirs.sizing == :as_written)
    }
  }
}

test "neither the other language nor a plain array from 1 gets a lesson with a halo right" {
  (stated, other) = each((halo_in_c, halo_in_fortran), (halo_in_fortran, halo_in_c))
  topic = Topic { kind: each(Kind.locate, Kind.slice), dimensions: 2, stated }
  interior = Convention { order: stated.order, first_index: 1 }
  for seed in 0..30 {
    asked = lesson(topic, [], seed)
    for theirs in [other, Convention { ..other, first_index: 1 }, interior] {
      expect asked.answer_under(theirs) != asked.right_answer()
      expect asked.answer_under(Convention { ..theirs, first_position: 1 }) != asked.right_answer()
    }
  }
}

test "no padded lesson has rows or columns of 4, even one on loops" {
  stated = each(padded_in_c, padded_in_fortran)
  topic = Topic { kind: Kind.all[each(0..3)], dimensions: 2, stated }
  for seed in 0..30 {
    size = lesson(topic, [], seed).extents
    expect (if stated == padded_in_c { size.second } else { size.first }) != 4
  }
}

test "a lesson on halos or padding isn't always the same question" {
  topic = Topic { kind: Kind.all[each(0..3)], dimensions: 2, stated: halos_and_padding[each(0..4)] }
  expect Set.of(List.filled_by(30, seed => lesson(topic, [], seed))).size >= 3
}

test "nobody gets a lesson on halos or padding right by reading it as the other language's plain array" {
  stated = halos_and_padding[each(0..4)]
  topic = Topic { kind: each(Kind.locate, Kind.slice), dimensions: 2, stated }
  other = if stated.order == :row_major { fortran } else { c }
  for asked in candidates.on_topic(topic, :large_enough) {
    if not suits_lesson(asked, watch_list.conventions_to_catch(stated)) { continue }
    expect asked.answer_under(other) != asked.right_answer()
    expect asked.answer_under(Convention { ..other, first_position: 1 }) != asked.right_answer()
  }
}

fn flat(first: convention.Extent, second: convention.Extent) -> Extents {
  Extents { first, second }
}

// The sizes of the element, the slice and the loops, whatever the seed.
fn sizes_near(stated: Convention, wanted: Extents) -> List<Text> {
  Kind.all.map(kind => {
    topic = Topic { kind, dimensions: 2, stated }
    sizes = List.filled_by(20, seed => lesson(topic, [], seed, near: wanted).extents)
    candidates.all_extents(2)
      .filter(size => sizes.has(size))
      .map(size => "{size.first}×{size.second}")
      .join(" ")
  })
}

test sizes_near {
  c, flat(3, 5)           => ["3×5", "3×5", "3×5"]
  // Reversing a square's size changes nothing, but its loops still show the order.
  c, flat(6, 6)           => ["5×6 6×5", "5×6 6×5", "6×6"]
  // No element of so small an array tells the mistakes apart.
  c, flat(2, 3)           => ["3×4", "2×3", "2×3"]
  // Rows of 4 would have no padding.
  padded_in_c, flat(6, 4) => ["4×5", "6×2", "6×3"]
}

// The search goes through every size before it gives up, and fewer suspects only let more questions
// through. So this shows that a quiz always has its lessons.
test "every layout in Explore has its lessons when all 64 conventions have been blamed" {
  (stated, dimensions) = explorable()[each(0..16)]
  topic = Topic { kind: Kind.all[each(0..3)], dimensions, stated }
  near = Extents { first: 2, second: 2, third: if dimensions == 3 { 2 } else { none } }
  asked = lesson(topic, [], 1, blamed: convention.all, near: near)
  expect is_answerable(asked) and asked.kind() == topic.kind and asked.stated == stated
  expect topic.kind == :loops
    or convention.all.count(theirs => asked.answer_under(theirs) == asked.right_answer()) == 1
}

fn written(size: Extents) -> List<Int> {
  if size.third is some(third) {
    [size.first, size.second, third]
  } else {
    [size.first, size.second]
  }
}

fn steps_between(a: Extents, b: Extents) -> Int {
  var steps = 0
  for axis, length in written(a) {
    steps += max(length, written(b)[axis]) - min(length, written(b)[axis])
  }

  steps
}

// Every size whose memory and picture can be read, however few its elements or long its axes.
fn sizes_that_fit(stated: Convention, dimensions: Dimensions) -> List<Extents> {
  var sizes = List<Extents>()
  for first in 2..=6 {
    for second in 2..=6 {
      if dimensions == 2 {
        sizes.push(Extents { first, second })
      } else {
        for third in 2..=6 { sizes.push(Extents { first, second, third }) }
      }
    }
  }

  sizes.filter(
    size => stated.layout(size).positions().size <= 36 and size.second * (size.third else 1) <= 12
  )
}

fn has_a_lesson(extents: Extents, topic: Topic, blamed: [Convention]) -> Bool {
  (stated, stored) = (topic.stated, topic.stated.layout(extents))
  if stored.packing == :padded and stored.shape.length(stored.fastest()) == 4 { return false }
  candidates.requests(topic.kind, stored).any(request => {
    asked = Question { extents, stated, request }
    suits_lesson(asked, watch_list.conventions_to_catch(stated))
      and exposes_each(asked, blamed)
      and tells_mix_ups_apart(asked)
  })
}

test "for every array in Explore, no size that has a lesson is closer than the one that's asked" {
  set_time_limit(120s)
  (stated, dimensions) = explorable()[each(0..16)]
  sizes = sizes_that_fit(stated, dimensions)
  cases: List<(Kind, List<Convention>)> = [
    (:locate, []),
    (:slice, []),
    (:slice, convention.all),
    (:loops, convention.all),
  ]
  for (kind, blamed) in cases {
    topic = Topic { kind, dimensions, stated }
    usable = sizes.filter(size => has_a_lesson(size, topic, blamed))
    for seed, wanted in sizes {
      if wanted.third is some(third) and (wanted.first > 3 or wanted.second > 4 or third > 3) {
        continue
      }

      asked = lesson(topic, [], seed, blamed: blamed, near: wanted)
      expect usable.has(asked.extents) and is_answerable(asked)
      expect usable.map(size => steps_between(size, wanted)).min()
        == steps_between(asked.extents, wanted)
    }
  }
}

test "a question that has been seen is asked again sooner than one of another size" {
  topic = Topic { kind: :locate, dimensions: 2, stated: c }
  first = lesson(topic, [], 1, near: flat(3, 5))
  expect lesson(topic, [first], 2, near: flat(3, 5)) == first
}
