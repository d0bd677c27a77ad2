import ./convention { Extents, c, fortran }
import ./layout { Element }

// In C, A[2][1] of a 3 × 5 array is at 2 × 5 + 1 = 11.
const in_c = Question {
  extents: Extents { first: 3, second: 5 },
  stated: c,
  request: :locate(Element { i: 2, j: 1 }),
}

const column_major = Convention { ..c, order: :column_major }
const from_one = Convention { ..c, first_index: 1 }

fn verdict_on(position: Int) -> Verdict { diagnose(in_c, :positions([position])) }

expect verdict_on(11) == :right
expect verdict_on(12) == :right_under(Convention { ..c, first_position: 1 })
expect verdict_on(7) == :right_under(Convention { ..c, sizing: :reversed })
expect verdict_on(9) == :right_under(Convention { ..c, sizing: :one_shorter })
expect verdict_on(13) == :right_under(Convention { ..c, sizing: :one_longer })
expect verdict_on(1) == :right_under(fortran)
expect verdict_on(0) == :unexplained

test "if two mistakes give the same answer, the suspected one is chosen and the other is kept" {
  // Position 5 is 2 + 1 × 3 by columns, and (2 − 1) × 5 + (1 − 1) when counting from 1.
  answer: Answer = :positions([5])
  expect diagnose(in_c, answer) == :right_under(column_major)
  expect diagnose(in_c, answer, suspected: Habit.convention(from_one)) == :right_under(from_one)
  expect runners_up(in_c, answer, :convention(column_major)) == [:convention(from_one)]
}

test "only loops that are exactly backwards suit the other order" {
  asked = Question {
    extents: Extents { first: 2, second: 3, third: 4 },
    stated: c,
    request: :loops,
  }

  expect diagnose(asked, :loops([:k, :j, :i])) == :right_under(column_major)
  expect diagnose(asked, :loops([:j, :i, :k])) == :unexplained
  expect runners_up(asked, :loops([:k, :j, :i]), :convention(column_major))
    == [:convention(Convention { ..column_major, sizing: :reversed })]
}

test "backward loops are put down to the order alone, however the size is stated" {
  stated = Convention {
    ..c,
    sizing: each(convention.Sizing.as_written, convention.Sizing.reversed),
  }

  expect diagnose(Question { ..in_c, stated, request: :loops }, :loops([:j, :i]))
    == :right_under(Convention { ..stated, order: :column_major })
}
