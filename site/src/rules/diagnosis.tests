import ../fixtures {
  column_major, each_of, element_in_c, element_in_halo, halo_in_c, halo_in_fortran, padded_element,
  padded_in_c, padded_in_fortran, padded_slice, slice_in_halo, solid_in_c, solid_in_fortran,
}
import ./by_hand
import ./candidates
import ./convention { Extents, c, fortran }
import ./layout { Element }
import ./question { Kind, Topic }

const from_one = Convention { ..c, first_index: 1 }

fn verdict_on(position: Int) -> Verdict { diagnose(element_in_c, :positions([position])) }

expect verdict_on(11) == :right
expect verdict_on(12) == :explained(:convention(Convention { ..c, first_position: 1 }))
expect verdict_on(7) == :explained(:convention(Convention { ..c, sizing: :reversed }))
expect verdict_on(9) == :explained(:convention(Convention { ..c, sizing: :one_shorter }))
expect verdict_on(13) == :explained(:convention(Convention { ..c, sizing: :one_longer }))
expect verdict_on(1) == :explained(:convention(fortran))
expect verdict_on(0) == :unexplained

test "if two mistakes give the same answer, the suspected one is chosen and the other is kept" {
  // Position 5 is 2 + 1 × 3 by columns, and (2 − 1) × 5 + (1 − 1) when counting from 1.
  answer: Answer = :positions([5])
  expect diagnose(element_in_c, answer) == :explained(:convention(column_major))
  expect diagnose(element_in_c, answer, suspected: Habit.convention(from_one))
    == :explained(:convention(from_one))
  expect runners_up(element_in_c, answer, :convention(column_major)) == [:convention(from_one)]
}

test "only loops that are exactly backwards suit the other order" {
  asked = Question {
    extents: Extents { first: 2, second: 3, third: 4 },
    stated: c,
    request: :loops,
  }

  expect diagnose(asked, :loops([:k, :j, :i])) == :explained(:convention(column_major))
  expect diagnose(asked, :loops([:j, :i, :k])) == :unexplained
  expect runners_up(asked, :loops([:k, :j, :i]), :convention(column_major))
    == [:convention(Convention { ..column_major, sizing: :reversed })]
}

test "backward loops are put down to the order alone, however the size is stated" {
  stated = Convention {
    ..c,
    sizing: each(convention.Sizing.as_written, convention.Sizing.reversed),
  }

  expect diagnose(Question { ..element_in_c, stated, request: :loops }, :loops([:j, :i]))
    == :explained(:convention(Convention { ..stated, order: :column_major }))
}

fn verdict_in_3d(position: Int) -> Verdict { diagnose(solid_in_fortran, :positions([position])) }

test verdict_in_3d {
  21 => :right
  9  => :explained(:slip(:forgotten_product))
  19 => :explained(:slip(:i_swapped_with_j))
  15 => :explained(:slip(:j_swapped_with_k))
}

test "a slip comes before a convention with two mistakes, unless that's being followed up" {
  slice = Question { ..solid_in_c, request: :slice(Element { i: 2, j: 1, k: 0 }, :k) }
  (answer, swap) = (Answer.positions([20, 21, 22, 23]), Habit.slip(:i_swapped_with_j))
  expect slice.right_answer() == :positions([28, 29, 30, 31])
  expect diagnose(slice, answer).blamed() == swap and runners_up(slice, answer, swap).is_empty()

  other = explanations(slice, answer)[0]
  expect other.mistake_count(c) == 2 and diagnose(slice, answer, suspected: other).blamed() == other
  expect runners_up(slice, answer, other).first() == swap
}

test "a slip that's being followed up comes before a convention that fits as well" {
  asked = Question { ..solid_in_fortran, request: :locate(Element { i: 1, j: 2, k: 2 }) }
  expect diagnose(asked, :positions([6]))
    == :explained(:convention(Convention { ..fortran, sizing: :one_shorter }))
  expect diagnose(asked, :positions([6]), suspected: Habit.slip(:forgotten_product))
    == :explained(:slip(:forgotten_product))
}

test "where two slips give the same answer, the forgotten product is blamed before a swap" {
  // A(1,1,2) is at 3 if k's stride is 3, and so is A(1,2,1).
  asked = Question { ..solid_in_fortran, request: :locate(Element { i: 1, j: 1, k: 2 }) }
  expect diagnose(asked, :positions([3])) == :explained(:slip(:forgotten_product))
  expect runners_up(asked, :positions([3]), :slip(:forgotten_product)) == [:slip(:j_swapped_with_k)]
}

fn verdict_in_halo(position: Int) -> Verdict { diagnose(element_in_halo, :positions([position])) }

expect verdict_in_halo(15) == :right
expect verdict_in_halo(11) == :explained(:convention(column_major))

expect verdict_in_halo(8)
  == :explained(:convention(Convention { ..halo_in_fortran, first_index: 1 }))

expect verdict_in_halo(6) == :explained(:convention(fortran))
expect verdict_in_halo(17) == :explained(:convention(halo_in_c))

expect verdict_in_halo(20)
  == :explained(:convention(Convention { ..c, sizing: :reversed_with_halo }))

fn verdict_if_padded(position: Int) -> Verdict { diagnose(padded_element, :positions([position])) }

expect verdict_if_padded(11) == :right
expect verdict_if_padded(8) == :explained(:convention(fortran))

expect verdict_if_padded(13)
  == :explained(:convention(Convention { ..padded_in_fortran, order: :row_major }))

expect verdict_if_padded(23) == :unexplained

fn verdict_on_slice(asked: Question, positions: List<Int>) -> Verdict {
  diagnose(asked, :positions(positions))
}

expect verdict_on_slice(slice_in_halo, [10, 16, 22]) == :right
expect verdict_on_slice(slice_in_halo, [8, 12, 16]) == :explained(:convention(c))

expect verdict_on_slice(slice_in_halo, [3, 9, 15])
  == :explained(:convention(Convention { ..halo_in_c, first_index: 1 }))

expect verdict_on_slice(slice_in_halo, [21, 22, 23]) == :explained(:convention(halo_in_fortran))
expect verdict_on_slice(padded_slice, [3, 11, 19]) == :right
expect verdict_on_slice(padded_slice, [3, 8, 13]) == :explained(:convention(c))

expect verdict_on_slice(padded_slice, [2, 10, 18])
  == :explained(:convention(Convention { ..padded_in_c, first_index: 1 }))

test "a plain array is only taken for a padded one, or one with a halo, if that's being followed up" {
  asked = Question { ..element_in_c, extents: Extents { first: 4, second: 5 } }
  (theirs, position) = each((padded_in_c, 17), (halo_in_c, 15))
  answer: Answer = :positions([position])
  expect diagnose(asked, answer) == :unexplained
  expect diagnose(asked, answer, suspected: Habit.convention(theirs))
    == :explained(:convention(theirs))
}

test "a halo is never taken for padding, nor padding for a halo" {
  (asked, theirs) = each(
    (element_in_halo, Convention { ..column_major, sizing: :padded }),
    (padded_element, Convention { ..fortran, sizing: :with_halo }),
  )
  expect not explanations(asked, asked.answer_under(theirs)).has(:convention(theirs))
}

test "reading the indices backward keeps the halo or padding, and is one mistake" {
  (stated, kept) = each(
    (halo_in_c, convention.Sizing.reversed_with_halo),
    (padded_in_c, convention.Sizing.reversed_padded),
  )
  expect stated.mix_ups(Convention { ..column_major, sizing: kept }) == [:swapped_axes]
  expect stated.mix_ups(Convention { ..column_major, sizing: :reversed })
    == [:swapped_axes, :miscounted_strides]
}

test "in any 3D element or slice, a slip that shows is put down to just one mistake" {
  set_time_limit(120s)
  stated = each_of(convention.plain)
  topic = Topic { kind: each(Kind.locate, Kind.slice), dimensions: 3, stated }
  for asked in candidates.on_topic(topic, :large_enough) {
    for (answer, _) in by_hand.named_slips(asked) {
      expect answer == asked.right_answer()
        or (diagnose(asked, answer).blamed() is some(blamed) and blamed.mistake_count(stated) == 1)
    }
  }
}
