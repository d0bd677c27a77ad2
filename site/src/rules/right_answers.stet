// Proofs that the answer which is called right is the one that its question asks for. They speak of
// the elements that memory holds, and not of the strides by which an answer is worked out.
import ./convention { Convention }
import ./layout { Axis, Element, Layout }
import ./question { Question }
import ./route

// The right position holds the element that was asked for, and no other does.
pub proof fn the_right_position_holds_the_element(asked: Question, wanted: Element, position: Int) {
  require asked.is_well_posed() and asked.request == :locate(wanted)

  spec stored = asked.layout()
  claim (asked.right_answer() == :positions([position]))
    == (stored.has_position(position) and stored.element_at(position) == wanted)

  layout.every_element_has_a_position(stored, wanted)
  if stored.has_position(position) {
    layout.every_position_has_an_element_or_padding(stored, position)
  }
}

// A(2,:,3) is every element whose other indices are 2 and 3.
spec fn is_in_slice(element: Element, through: Element, along: Axis) -> Bool {
  (along == :i or element.i == through.i)
    and (along == :j or element.j == through.j)
    and (along == :k or element.k == through.k)
}

// The right positions hold all of the slice that isn't halo, and nothing else.
pub proof fn the_right_positions_hold_the_slice(
  asked: Question,
  through: Element,
  along: Axis,
  position: Int,
) {
  require asked.is_well_posed() and asked.request == :slice(through, along)

  spec stored = asked.layout()
  claim asked.right_answer().picked().has(position)
    == (stored.has_position(position)
      and stored.element_at(position) is some(held)
      and is_in_slice(held, through, along)
      and (not asked.has_halo() or stored.is_interior(held)))

  if asked.right_answer().picked().find(position) is some(step) {
    layout.every_element_has_a_position(stored, asked.targets()[step])
  }

  if stored.has_position(position)
      and stored.element_at(position) is some(found)
      and is_in_slice(found, through, along)
      and stored.is_interior(found) {
    layout.every_position_has_an_element_or_padding(stored, position)
    step = stored.index(found, along) - stored.interior_start(along)
    prove asked.targets()[step] == found
  }
}

// A right answer never has padding in it, or any of the halo.
pub proof fn the_right_positions_are_in_the_interior(asked: Question, position: Int) {
  require asked.is_well_posed() and asked.right_answer().picked().has(position)
  claim holds_interior(asked.layout(), position)

  if asked.right_answer().picked().find(position) is some(step) {
    layout.every_element_has_a_position(asked.layout(), asked.targets()[step])
  }
}

// Nor do loops read either, in any order.
pub proof fn loops_only_read_the_interior(stored: Layout, loops: List<Axis>, position: Int) {
  require route.of_loops(stored, loops).has(position)
  claim holds_interior(stored, position)

  if route.of_loops(stored, loops).find(position) is some(step) {
    layout.every_element_has_a_position(stored, stored.visits(loops)[step])
  }
}

spec fn holds_interior(stored: Layout, position: Int) -> Bool {
  stored.has_position(position)
    and stored.element_at(position) is some(held)
    and stored.is_interior(held)
}

// A convention's answer would have been the right one, had that convention been stated. A slice
// keeps the number of positions that the page asked for, so it may stop early or run on.
pub proof fn a_reading_is_right_if_it_is_stated(asked: Question, reading: Convention) {
  require asked.request is not :slice(_, _) or (not asked.has_halo() and reading.packing() != :halo)

  spec theirs = asked.answer_under(reading)
  spec restated = Question { ..asked, stated: reading }.right_answer()
  claim if asked.request is not :slice(_, _) or reading.sizing == asked.stated.sizing {
    theirs == restated
  }

  claim theirs.picked().size == asked.right_answer().picked().size
  claim every step in 0..min(theirs.picked().size, restated.picked().size) {
    theirs.picked()[step] == restated.picked()[step]
  }
}

// With a halo on either side, a range in words means the same indices under any convention, and a
// colon starts at the reader's first index.
pub proof fn a_slice_is_read_as_it_is_written(
  asked: Question,
  reading: Convention,
  through: Element,
  along: Axis,
) {
  require asked.is_well_posed() and asked.request == :slice(through, along)

  spec theirs = asked.answer_under(reading).picked()
  spec start = if asked.has_halo() {
    asked.layout().interior_start(along)
  } else {
    reading.first_index
  }

  claim theirs.size == asked.layout().interior_length(along)
  claim every step in 0..theirs.size {
    theirs[step] == reading.layout(asked.extents).position_of(through.moved(along, start + step))
  }
}

// The element that nested loops read after this one, if any. The innermost loop takes a step, or
// else it has run out, and starts again as the loops around it take theirs.
spec fn next_read(stored: Layout, loops: [Axis], element: Element) -> Element? {
  inner = try loops.last()
  if stored.index(element, inner) < stored.interior_end(inner) {
    return element.moved(inner, stored.index(element, inner) + 1)
  }

  next_read(stored, loops[..loops.size - 1], element.moved(inner, stored.interior_start(inner)))
}

spec fn jumps_after(stored: Layout, loops: [Axis], element: Element) -> Bool {
  stored.has(element)
    and next_read(stored, loops, element) is some(next)
    and stored.position_of(next) != stored.position_of(element) + 1
}

// The right order of loops reads a plain array's memory consecutively.
pub proof fn the_right_loops_never_jump(asked: Question, loops: List<Axis>, element: Element) {
  require asked.right_answer() == :loops(loops) and asked.stated.packing() == :plain
  claim not jumps_after(asked.layout(), loops, element)
}

// No other order that can be given does.
pub proof fn all_other_loops_jump(asked: Question, loops: List<Axis>) {
  require asked.is_well_posed() and asked.accepts(:loops(loops))
  require asked.right_answer() != :loops(loops) and asked.stated.packing() == :plain
  claim any element: Element { jumps_after(asked.layout(), loops, element) }

  // They jump at their first step, or else when the innermost loop first runs out.
  stored = asked.layout()
  first = stored.first_index
  start = Element { i: first, j: first, k: if stored.shape.k is none { none } else { first } }
  prove is_permutation(loops, stored.shape.axes())
  prove loops.size == stored.shape.axes().size
  prove loops.has(:i) and loops.has(:j) and (stored.shape.k is none or loops.has(:k))
  inner = loops[loops.size - 1]
  end = start.moved(inner, first + stored.shape.length(inner) - 1)
  prove jumps_after(stored, loops, start) or jumps_after(stored, loops, end)
}

// With a halo or padding, the right order always goes forward, to the next of the interior.
pub proof fn the_right_loops_pass_no_element(
  asked: Question,
  loops: List<Axis>,
  element: Element,
  other: Element,
) {
  require asked.extents.third is none and asked.right_answer() == :loops(loops)
  require asked.layout().is_interior(element) and asked.layout().is_interior(other)

  spec stored = asked.layout()
  spec from = stored.position_of(element)
  claim match next_read(stored, loops, element) {
    some(next) => stored.is_interior(next)
      and from < stored.position_of(next)
      and not (from < stored.position_of(other) < stored.position_of(next))
    none => stored.position_of(other) <= from
  }
}

spec fn steps_back_after(stored: Layout, loops: [Axis], element: Element) -> Bool {
  stored.is_interior(element)
    and next_read(stored, loops, element) is some(next)
    and stored.position_of(next) < stored.position_of(element)
}

// The other order steps backward.
pub proof fn the_other_loops_step_back(asked: Question, loops: List<Axis>) {
  require asked.is_well_posed() and asked.accepts(:loops(loops))
  require asked.extents.third is none and asked.right_answer() != :loops(loops)
  claim any element: Element { steps_back_after(asked.layout(), loops, element) }

  // They do so when the inner loop first runs out.
  stored = asked.layout()
  start = Element { i: stored.interior_start(:i), j: stored.interior_start(:j) }
  prove is_permutation(loops, stored.shape.axes())
  prove loops.size == 2 and loops.has(:i) and loops.has(:j)
  prove steps_back_after(stored, loops, start.moved(loops[1], stored.interior_end(loops[1])))
}

// The page lets someone give the right answer.
pub proof fn the_right_answer_is_accepted(asked: Question) {
  require asked.is_well_posed()
  claim asked.accepts(asked.right_answer())

  (stored, right) = (asked.layout(), asked.right_answer().picked())
  if asked.request is not :loops {
    prove every step in 0..right.size { stored.has_position(right[step]) } by {
      layout.every_element_has_a_position(stored, asked.targets()[step])
    }

    prove every position in right {
      stored.positions()[position - stored.first_position] == position
    }

    prove every step in 1..right.size { right[step - 1] < right[step] }
    same_members_sorted(
      right,
      stored.positions().filter(position => right.has(position)),
      (a, b) => a < b,
    )
  }
}
