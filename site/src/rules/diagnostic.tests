import ../fixtures {
  column_major, each_of, element_in_c, halo_in_c, halo_in_fortran, is_answerable, padded_in_c,
  padded_slice, slice_in_halo, with_halo_or_padding,
}
import ./by_hand
import ./convention { Convention, Extents, c }
import ./diagnosis
import ./layout { Element }
import ./question { Kind, Request }

// This is the topic that `pick` falls back on, and the seed only changes the order of its
// search. So this test shows that it never gives up.
test "any two conventions can be told apart" {
  stated = each_of(convention.plain)
  for suspected in convention.plain.filter(other => other != stated) {
    asked = pick(Topic { kind: :locate, dimensions: 2, stated }, :convention(suspected), [], 1)
    expect is_answerable(asked) and asked.accepts(asked.answer_under(suspected))
    expect asked.makes_sense_under(suspected)
  }
}

// A follow-up only ever sets a convention against one that was blamed in its place, in either turn.
test "a halo or padding can be told from every convention that it can be followed up with" {
  stated = each_of(with_halo_or_padding)
  for theirs in convention.all {
    if theirs == stated or not theirs.is_tried_for(stated) { continue }
    if not diagnosis.is_believable(:convention(theirs), stated) { continue }
    for (stating, rival) in [(stated, theirs), (theirs, stated)] {
      asked =
        pick(Topic { kind: :locate, dimensions: 2, stated: stating }, :convention(rival), [], 1)
      expect is_answerable(asked) and asked.accepts(asked.answer_under(rival))
      expect asked.answer_under(rival) != asked.right_answer()
    }
  }
}

// The seed only changes the order of the search, so this shows that it never falls back or gives
// up.
test "each slip has an element and a slice to follow it up, in every convention" {
  set_time_limit(120s)
  stated = each_of(convention.plain)
  for kind in [Kind.locate, Kind.slice] {
    for at, suspected in habit.slips {
      asked = pick(Topic { kind, dimensions: 3, stated }, suspected, [], 1)
      (answer, _) = by_hand.named_slips(asked)[at]
      expect asked.kind() == kind and asked.stated == stated and is_answerable(asked)
      expect asked.accepts(answer) and answer != asked.right_answer()
    }
  }
}

test "loops are used to follow up swapped axes, but not a wrong origin" {
  topic = Topic { kind: :loops, dimensions: 3, stated: c }
  expect pick(topic, :convention(column_major), [], 1).kind() == :loops
  expect pick(topic, :convention(Convention { ..c, first_index: 1 }), [], 1).kind() == :locate
}

test "A[2][1] of a 3 × 5 array isn't put to someone who thinks that it has only two rows" {
  one_shorter = Convention { ..c, sizing: :one_shorter }
  expect element_in_c.exposes(one_shorter)
  expect element_in_c.accepts(element_in_c.answer_under(one_shorter))
  expect not can_catch(element_in_c, :convention(one_shorter))
}

test "a row of five isn't put to someone who thinks that each row has six" {
  one_longer = Convention { ..c, sizing: :one_longer }
  asked = Question { ..element_in_c, request: :slice(Element { i: 1, j: 0 }, :j) }
  expect not asked.accepts(:positions([6, 7, 8, 9, 10, 11]))
  expect not can_catch(asked, :convention(one_longer))
}

test "a swap isn't followed up where it leaves the array, or changes a slice's length" {
  (request, is_asked) = each(
    (Request.locate(Element { i: 1, j: 1, k: 2 }), true),
    (Request.locate(Element { i: 1, j: 1, k: 3 }), false),
    (Request.slice(Element { i: 0, j: 1, k: 2 }, :i), true),
    (Request.slice(Element { i: 1, j: 0, k: 2 }, :j), false),
  )
  asked = Question { extents: Extents { first: 3, second: 3, third: 4 }, stated: c, request }
  expect asked.accepts(by_hand.swapping_j_and_k(asked))
  expect can_catch(asked, :slip(:j_swapped_with_k)) == is_asked
}

test "a colon isn't put to someone who has a halo in mind, though it is if they imagine padding" {
  asked = Question { ..padded_slice, stated: c, extents: Extents { first: 4, second: 5 } }
  expect asked.exposes(halo_in_c) and not can_catch(asked, :convention(halo_in_c))
  row = Question { ..asked, request: :slice(Element { i: 1, j: 0 }, :j) }
  expect can_catch(row, :convention(padded_in_c)) and not can_catch(row, :convention(halo_in_c))
}

test "a halo's slice is only followed up where its range is inside the array that's imagined" {
  expect can_catch(slice_in_halo, :convention(halo_in_fortran))
  expect not can_catch(slice_in_halo, :convention(c))
}
