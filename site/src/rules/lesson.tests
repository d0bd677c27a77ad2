import ../fixtures {
  each_of, explorable, halo_in_c, halo_in_fortran, is_answerable, padded_in_c, padded_in_fortran,
}
import ./by_hand
import ./convention { MixUp, Sizing, c, fortran }
import ./diagnostic
import ./layout { Element, Order }
import ./question { Kind }

test "every lesson has a question on its own topic" {
  topic = Topic {
    kind: each(Kind.locate, Kind.slice, Kind.loops),
    dimensions: each(2, 3),
    stated: each(c, fortran),
  }

  asked = pick(topic, [], each(0..5))
  expect asked.kind() == topic.kind and asked.stated == topic.stated and is_answerable(asked)
  expect asked.layout().shape.axes().size == topic.dimensions
}

// Fewer suspects only let more questions through, and every slip is always suspected. So this shows
// that `pick` never gives up.
test "every lesson has a question for someone who has had every mix-up" {
  topic = Topic {
    kind: each(Kind.locate, Kind.slice, Kind.loops),
    dimensions: each(2, 3),
    stated: each(c, fortran),
  }

  blamed = convention.plain.map(reading => Habit.convention(reading))
  expect is_answerable(pick(topic, [], 1, blamed: blamed))
}

test "no single mistake gets a lesson's element or slice right" {
  topic = Topic {
    kind: each(Kind.locate, Kind.slice),
    dimensions: each(2, 3),
    stated: each(c, fortran),
  }

  asked = pick(topic, [], each(0..20))
  mistakes = watch_list.single_mistakes(topic.stated)
  expect mistakes.count(mistake => asked.answer_under(mistake) != asked.right_answer()) == 7
}

test "someone who reads a lesson as the other language never gets it right" {
  (stated, other) = each((c, fortran), (fortran, c))
  topic = Topic { kind: each(Kind.locate, Kind.slice, Kind.loops), dimensions: each(2, 3), stated }
  for seed in 0..50 {
    asked = pick(topic, [], seed)
    expect asked.answer_under(other) != asked.right_answer()
    expect asked.answer_under(Convention { ..other, first_position: 1 }) != asked.right_answer()
  }
}

test "A[2][5] of a 4 × 6 array is no lesson, since Fortran also puts it at 17" {
  asked = Question {
    extents: Extents { first: 4, second: 6 },
    stated: c,
    request: :locate(Element { i: 2, j: 5 }),
  }

  expect asked.right_answer() == :positions([17])
    and asked.answer_under(fortran) == :positions([17])
  expect asked.takes_every_stride()
    and marks_each_wrong(asked, watch_list.single_mistakes(c))
    and not marks_each_wrong(asked, watch_list.other_language(c))
}

test "someone who forgets to multiply two lengths doesn't get a question in three dimensions right" {
  topic = Topic { kind: each(Kind.locate, Kind.slice), dimensions: 3, stated: fortran }
  for seed in 0..20 {
    follow_up =
      diagnostic.pick(topic, :convention(Convention { ..fortran, sizing: :one_shorter }), [], seed)
    for asked in [pick(topic, [], seed), follow_up] {
      (rows, columns) = (asked.extents.first, asked.extents.second)
      picked = asked.targets().map(at => {
        sheet = at.k else panic("it has only two dimensions")
        (at.i - 1) + (at.j - 1) * rows + (sheet - 1) * columns
      })

      expect asked.right_answer() != :positions(picked)
    }
  }
}

// Each way to make just one mistake in C or Fortran, and what it's called.
fn named_mistakes(stated: Convention) -> List<(Convention, MixUp)> {
  other = if stated == c { fortran } else { c }
  [
    (Convention { ..stated, order: other.order }, :swapped_axes),
    (Convention { ..stated, order: other.order, sizing: :reversed }, :swapped_axes),
    (Convention { ..stated, first_index: other.first_index }, :wrong_origin),
    (Convention { ..stated, first_position: 1 }, :wrong_origin),
    (Convention { ..stated, sizing: :reversed }, :miscounted_strides),
    (Convention { ..stated, sizing: :one_shorter }, :miscounted_strides),
    (Convention { ..stated, sizing: :one_longer }, :miscounted_strides),
  ]
}

test "a single mistake in a lesson's element or slice is called by its own name" {
  set_time_limit(120s)
  stated = each(c, fortran)
  topic = Topic { kind: each(Kind.locate, Kind.slice), dimensions: each(2, 3), stated }
  for seed in 0..50 {
    asked = pick(topic, [], seed)
    for (habit, name) in named_mistakes(stated) {
      expect diagnosis.diagnose(asked, asked.answer_under(habit)) is :explained(:convention(blamed))
        and stated.mix_ups(blamed) == [name]
    }
  }
}

test "reading a lesson's element or slice as the other language is called just that" {
  set_time_limit(120s)
  (stated, other) = each((fortran, c), (c, fortran))
  topic = Topic { kind: each(Kind.locate, Kind.slice), dimensions: each(2, 3), stated }
  for seed in 0..50 {
    asked = pick(topic, [], seed)
    expect diagnosis.diagnose(asked, asked.answer_under(other)) is :explained(:convention(blamed))
      and stated.mix_ups(blamed) == [:swapped_axes, :wrong_origin]
  }
}

test "counting everything from 1 to find an element in C is called a wrong origin" {
  from_one = Convention { ..c, first_index: 1, first_position: 1 }
  topic = Topic { kind: :locate, dimensions: each(2, 3), stated: c }
  for seed in 0..50 {
    asked = pick(topic, [], seed)
    expect diagnosis.diagnose(asked, asked.answer_under(from_one))
        is :explained(:convention(blamed))
      and c.mix_ups(blamed) == [:wrong_origin]
  }
}

test "a slip in a lesson's 3D element or slice is called by its own name" {
  set_time_limit(120s)
  stated = each(c, fortran)
  topic = Topic { kind: each(Kind.locate, Kind.slice), dimensions: 3, stated }
  for seed in 0..20 {
    asked = pick(topic, [], seed)
    for (answer, name) in by_hand.named_slips(asked) {
      expect diagnosis.diagnose(asked, answer).blamed() is some(blamed)
        and blamed.mix_ups(stated) == [name]
    }
  }
}

test "no lesson asks for A[1][1][2] or A(1,2,2), since swapping two indices gets them right" {
  set_time_limit(120s)
  (stated, element) =
    each((c, Element { i: 1, j: 1, k: 2 }), (fortran, Element { i: 1, j: 2, k: 2 }))
  for seed in 0..50 {
    expect pick(Topic { kind: :locate, dimensions: 3, stated }, [], seed).request
      != :locate(element)
  }
}

const halos_and_padding = [halo_in_c, halo_in_fortran, padded_in_c, padded_in_fortran]

test "every lesson on halos or padding has a question when all 64 conventions have been blamed" {
  topic = Topic { kind: each_of(Kind.all), dimensions: 2, stated: each_of(halos_and_padding) }
  asked = pick(topic, [], 1, blamed: habit.all)
  expect is_answerable(asked) and asked.kind() == topic.kind
  expect topic.kind == :loops
    or convention.all.count(theirs => asked.answer_under(theirs) == asked.right_answer()) == 1
}

test "in a lesson with a halo or padding, each single mistake is called by its own name" {
  set_time_limit(120s)
  (stated, reversed) = each(
    (halo_in_c, Sizing.reversed_with_halo),
    (halo_in_fortran, Sizing.reversed_with_halo),
    (padded_in_c, Sizing.reversed_padded),
    (padded_in_fortran, Sizing.reversed_padded),
  )
  order: Order = if stated.order == :row_major { :column_major } else { :row_major }
  mistakes: List<(Convention, MixUp)> = [
    (Convention { ..stated, order }, :swapped_axes),
    (Convention { ..stated, order, sizing: reversed }, :swapped_axes),
    (Convention { ..stated, first_index: 1 - stated.first_index }, :wrong_origin),
    (Convention { ..stated, first_position: 1 }, :wrong_origin),
    (Convention { ..stated, sizing: reversed }, :miscounted_strides),
    (Convention { ..stated, sizing: :as_written }, :miscounted_strides),
    (Convention { ..stated, sizing: :reversed }, :miscounted_strides),
    (Convention { ..stated, sizing: :one_shorter }, :miscounted_strides),
    (Convention { ..stated, sizing: :one_longer }, :miscounted_strides),
  ]
  topic = Topic { kind: each(Kind.locate, Kind.slice), dimensions: 2, stated }
  for seed in 0..30 {
    asked = pick(topic, [], seed)
    for (theirs, name) in mistakes {
      expect diagnosis.diagnose(asked, asked.answer_under(theirs))
          is :explained(:convention(blamed))
        and stated.mix_ups(blamed) == [name]
        and (blamed.sizing == :as_written) == (theirs.sizing == :as_written)
    }
  }
}

test "neither the other language nor a plain array from 1 gets a lesson with a halo right" {
  (stated, other) = each((halo_in_c, halo_in_fortran), (halo_in_fortran, halo_in_c))
  topic = Topic { kind: each(Kind.locate, Kind.slice), dimensions: 2, stated }
  interior = Convention { order: stated.order, first_index: 1 }
  for seed in 0..30 {
    asked = pick(topic, [], seed)
    for theirs in [other, Convention { ..other, first_index: 1 }, interior] {
      expect asked.answer_under(theirs) != asked.right_answer()
      expect asked.answer_under(Convention { ..theirs, first_position: 1 }) != asked.right_answer()
    }
  }
}

test "no padded lesson has rows or columns of 4, even one on loops" {
  stated = each(padded_in_c, padded_in_fortran)
  topic = Topic { kind: each_of(Kind.all), dimensions: 2, stated }
  for seed in 0..30 {
    size = pick(topic, [], seed).extents
    expect (if stated == padded_in_c { size.second } else { size.first }) != 4
  }
}

test "a lesson on halos or padding isn't always the same question" {
  topic = Topic { kind: each_of(Kind.all), dimensions: 2, stated: each_of(halos_and_padding) }
  expect Set.of(List.filled_by(30, seed => pick(topic, [], seed))).size >= 3
}

test "nobody gets a lesson on halos or padding right by reading it as the other language's plain array" {
  stated = each_of(halos_and_padding)
  topic = Topic { kind: each(Kind.locate, Kind.slice), dimensions: 2, stated }
  other = if stated.order == :row_major { fortran } else { c }
  for asked in candidates.on_topic(topic, :large_enough) {
    if not marks_each_wrong(asked, watch_list.conventions_to_catch(stated)) { continue }
    expect asked.answer_under(other) != asked.right_answer()
    expect asked.answer_under(Convention { ..other, first_position: 1 }) != asked.right_answer()
  }
}

// The search goes through every size before it gives up, and fewer suspects only let more questions
// through. So this shows that a quiz always has its lessons.
test "every layout in Explore has its lessons when all 64 conventions have been blamed" {
  (stated, dimensions) = each_of(explorable())
  topic = Topic { kind: each_of(Kind.all), dimensions, stated }
  near = Extents { first: 2, second: 2, third: if dimensions == 3 { 2 } else { none } }
  asked = pick(topic, [], 1, blamed: habit.all, near: near)
  expect is_answerable(asked) and asked.kind() == topic.kind and asked.stated == stated
  expect topic.kind == :loops
    or convention.all.count(theirs => asked.answer_under(theirs) == asked.right_answer()) == 1
}
