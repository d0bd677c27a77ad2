const c = Layout { shape: Shape { i: 2, j: 3, k: 4 }, order: :row_major, first_index: 0 }
const fortran = Layout { ..c, order: :column_major, first_index: 1 }

expect c.shape.axes().map(axis => c.stride(axis)) == [12, 4, 1]
expect c.shape.axes().map(axis => fortran.stride(axis)) == [1, 2, 6]
expect c.position_of(Element { i: 1, j: 2, k: 1 }) == 21
expect fortran.position_of(Element { i: 1, j: 2, k: 3 }) == 14

// Lists the elements as a textbook does, with loops and no strides.
fn written_out(layout: Layout) -> List<Element> {
  (shape, first) = (layout.shape, layout.first_index)
  var elements = List<Element>()
  for i in first..first + shape.i {
    for j in first..first + shape.j {
      for k in first..first + (shape.k else 1) {
        elements.push(Element { i, j, k: if shape.k is none { none } else { k } })
      }
    }
  }

  if layout.order == :column_major { elements.sort_by(it => (it.k else 0, it.j, it.i)) }
  elements
}

// Fills memory a row or a column at a time, and leaves padding empty.
fn memory_of(layout: Layout) -> List<Element?> {
  run = if layout.order == :column_major {
    layout.shape.i
  } else {
    layout.shape.k else layout.shape.j
  }

  var memory = List<Element?>()
  for elements in written_out(layout).chunks(run) {
    for element in elements { memory.push(element) }
    while layout.packing == :padded and memory.size % 4 != 0 { memory.push(none) }
  }

  memory
}

test "memory holds the elements in the textbook's order" (layout: Layout) {
  memory = memory_of(layout)
  expect layout.elements() == written_out(layout)
  expect layout.positions().map(position => layout.element_at(position)) == memory
  for offset, held in memory {
    if held is some(element) {
      expect layout.position_of(element) == layout.first_position + offset
    }
  }
}

fn is_halo(layout: Layout, element: Element) -> Bool {
  layout.packing == :halo and layout.shape.axes().any(axis => {
    (steps, length) = (layout.steps(element, axis), layout.shape.length(axis))
    length > 2 and (steps == 0 or steps == length - 1)
  })
}

test "loops with the slowest axis outermost read all but the halo in order" (layout: Layout) {
  expect layout.visits(layout.slowest_first())
    == written_out(layout).filter(element => not is_halo(layout, element))
}

test "a 5 × 3 Fortran array is padded after every column, even the last" {
  layout = Layout { ..fortran, shape: Shape { i: 5, j: 3 }, packing: :padded }
  expect layout.leading_dimension() == 8 and layout.position_count() == 24
  expect layout.positions().filter(position => layout.element_at(position) is none)
    == [5, 6, 7, 13, 14, 15, 21, 22, 23]
}

test "loops the other way round jump about" {
  layout = Layout { ..c, shape: Shape { i: 2, j: 3 } }
  expect layout.visits([:j, :i]).map(element => layout.position_of(element)) == [0, 3, 1, 4, 2, 5]
}
