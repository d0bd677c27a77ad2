import ../fixtures { column_major, element_in_c }
import ./convention { c, fortran }

const three_by_five = element_in_c.extents

fn locate(i: layout.Index, j: layout.Index) -> Question {
  Question { ..element_in_c, request: :locate(Element { i, j }) }
}

test "an element's position under each convention" {
  question = locate(2, 1)
  expect question.right_answer() == :positions([11])
  expect question.answer_under(column_major) == :positions([5])
  expect question.answer_under(fortran) == :positions([1])
  expect question.answer_under(Convention { ..c, first_position: 1 }) == :positions([12])
  expect question.answer_under(Convention { ..c, sizing: :reversed }) == :positions([7])
  expect question.answer_under(Convention { ..c, sizing: :one_shorter }) == :positions([9])
  expect question.answer_under(Convention { ..c, sizing: :one_longer }) == :positions([13])
}

test "a slice starts from the reader's first index, and keeps its length" {
  question = Question { ..locate(0, 0), request: :slice(Element { i: 0, j: 2 }, :i) }
  expect question.right_answer() == :positions([2, 7, 12])
  expect question.answer_under(column_major) == :positions([6, 7, 8])
  expect question.answer_under(Convention { ..c, first_index: 1 }) == :positions([1, 6, 11])
  expect question.answer_under(Convention { ..c, sizing: :one_shorter }) == :positions([2, 6, 10])
  expect question.accepts(:positions([0, 1, 14]))
  expect not question.accepts(:positions([0, 1]))
  expect not question.accepts(:positions([0, 1, 1]))
  expect not question.accepts(:positions([0, 1, 15]))
}

test "the order of loops can expose swapped axes, but not a wrong origin" {
  question = Question { extents: Extents { ..three_by_five, third: 2 }, stated: c, request: :loops }
  expect question.right_answer() == :loops([:i, :j, :k])
  expect question.answer_under(fortran) == :loops([:k, :j, :i])
  expect question.exposes(column_major) and not question.exposes(fortran)
  expect question.accepts(:loops([:j, :k, :i])) and not question.accepts(:loops([:j, :j, :i]))
}

test "the corners and the middle of an array hide swapped axes" {
  expect not locate(0, 0).exposes(column_major)
  expect not locate(1, 2).exposes(column_major)
  expect not locate(2, 4).exposes(column_major)
  expect locate(2, 1).exposes(column_major)
}

test "the first row hides a miscounted stride, even beside a mistake that shows" {
  expect not locate(0, 3).exposes(Convention { ..c, sizing: :one_longer })
  expect not locate(0, 3).exposes(Convention { ..c, sizing: :one_longer, first_position: 1 })
}

test "two mistakes can cancel out" {
  expect not locate(1, 3).exposes(Convention { ..c, sizing: :one_shorter, first_position: 1 })
  expect locate(2, 3).exposes(Convention { ..c, sizing: :one_shorter, first_position: 1 })
}

test "an element only takes the strides of the axes that it's some way along" {
  solid = Question { ..locate(0, 0), extents: Extents { ..three_by_five, third: 2 } }
  (i, j, k, takes_all) = each((1, 1, 0, true), (0, 1, 1, false), (1, 0, 1, false))
  asked = Question { ..solid, request: :locate(Element { i, j, k }) }
  expect asked.takes_every_stride() == takes_all
}

test "a halo's question stays in the interior of a small 2D array" {
  (i, j, extents, is_asked) = each(
    (1, 1, three_by_five, true),
    (3, 5, three_by_five, true),
    (0, 1, three_by_five, false),
    (4, 5, three_by_five, false),
    (3, 6, three_by_five, false),
    (1, 1, Extents { first: 4, second: 5 }, false),
  )
  asked = Question { ..locate(i, j), extents, stated: Convention { ..c, sizing: :with_halo } }
  expect asked.is_well_posed() == is_asked
}

test "no 3D array is padded" {
  extents = Extents { first: 2, second: 2, third: 3 }
  expect not Question {
    extents,
    stated: Convention { ..c, sizing: :padded },
    request: :loops,
  }.is_well_posed()
}
