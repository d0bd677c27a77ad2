// Proofs that the answer which is called right is the one that its question asks for. They speak of
// the elements that memory holds, and not of the strides by which an answer is worked out.
import ./convention { Convention }
import ./layout { Axis, Element, Layout }
import ./question { Question }

// The right position holds the element that was asked for, and no other does.
pub proof fn the_right_position_holds_the_element(asked: Question, wanted: Element, position: Int) {
  require asked.is_well_posed() and asked.request == :locate(wanted)

  spec stored = asked.layout()
  claim (asked.right_answer() == :positions([position]))
    == (stored.has_position(position) and stored.element_at(position) == wanted)

  layout.every_element_has_a_position(stored, wanted)
  if stored.has_position(position) { layout.every_position_has_an_element(stored, position) }
}

// A(2,:,3) is every element whose other indices are 2 and 3.
spec fn is_in_slice(element: Element, through: Element, along: Axis) -> Bool {
  (along == :i or element.i == through.i)
    and (along == :j or element.j == through.j)
    and (along == :k or element.k == through.k)
}

// The right positions hold all of the slice, and nothing else.
pub proof fn the_right_positions_hold_the_slice(
  asked: Question,
  through: Element,
  along: Axis,
  position: Int,
) {
  require asked.is_well_posed() and asked.request == :slice(through, along)

  spec stored = asked.layout()
  claim asked.right_answer().picked().has(position)
    == (stored.has_position(position) and is_in_slice(stored.element_at(position), through, along))

  if asked.right_answer().picked().find(position) is some(step) {
    layout.every_element_has_a_position(stored, asked.targets()[step])
  }

  if stored.has_position(position) and is_in_slice(stored.element_at(position), through, along) {
    layout.every_position_has_an_element(stored, position)
    step = stored.steps(stored.element_at(position), along)
    prove asked.targets()[step] == stored.element_at(position)
    prove asked.right_answer().picked()[step] == position
  }
}

// A convention's answer would have been the right one, had that convention been stated. A slice
// keeps the number of positions that the page asked for, so it may stop early or run on.
pub proof fn a_reading_is_right_if_it_is_stated(asked: Question, reading: Convention) {
  spec theirs = asked.answer_under(reading)
  spec restated = Question { ..asked, stated: reading }.right_answer()
  claim if asked.request is not :slice(_, _) or reading.sizing == asked.stated.sizing {
    theirs == restated
  }

  claim theirs.picked().size == asked.right_answer().picked().size
  claim every step in 0..min(theirs.picked().size, restated.picked().size) {
    theirs.picked()[step] == restated.picked()[step]
  }
}
