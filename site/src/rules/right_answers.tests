import ../fixtures { element_in_halo, padded_slice }
import ./convention { Extents }
import ./route

// The feedback counts a nest's jumps from route.of_loops, which the proofs don't cover.
test "the feedback finds a jump in every order of loops but the right one" (
  extents: Extents,
  stated: Convention,
) {
  asked = Question { extents, stated, request: :loops }
  if not asked.is_well_posed() { return }
  orders: List<List<Axis>> = if extents.third is none {
    [[:i, :j], [:j, :i]]
  } else {
    [[:i, :j, :k], [:i, :k, :j], [:j, :i, :k], [:j, :k, :i], [:k, :i, :j], [:k, :j, :i]]
  }

  for loops in orders {
    (reads, is_right) =
      (route.of_loops(asked.layout(), loops), asked.right_answer() == :loops(loops))
    expect asked.accepts(:loops(loops)) and (reads == reads.sorted()) == is_right
    expect (route.jumps(reads) == 0) == is_right
    if stated.packing() == :plain { expect (reads == asked.layout().positions()) == is_right }
  }
}

test "clicking a slice's elements, last first, gives the right answer" (
  extents: Extents,
  stated: Convention,
  offset: u16,
) {
  stored = stated.layout(extents)
  interior = stored.interior()
  through = interior[Int(offset) % interior.size]
  for along in stored.shape.axes() {
    asked = Question { extents, stated, request: :slice(through, along) }
    var answer = asked.blank_answer()
    for position in reverse stored.positions() {
      held = stored.element_at(position) else continue
      if interior.has(held) and held.moved(along, 0) == through.moved(along, 0) {
        answer = asked.toggled(answer, position)
      }
    }

    expect answer == asked.right_answer()
  }
}

test "the right loops read the interior, or a padded array's elements, and nothing else" {
  expect route.of_loops(element_in_halo.layout(), [:j, :i])
    == [7, 8, 9, 10, 13, 14, 15, 16, 19, 20, 21, 22]
  expect route.of_loops(padded_slice.layout(), [:i, :j])
    == [0, 1, 2, 3, 4, 8, 9, 10, 11, 12, 16, 17, 18, 19, 20]
}
