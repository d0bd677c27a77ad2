const c = Layout { shape: Shape { i: 2, j: 3, k: 4 }, order: :row_major, first_index: 0 }
const fortran = Layout { ..c, order: :column_major, first_index: 1 }

expect c.shape.axes().map(axis => c.stride(axis)) == [12, 4, 1]
expect c.shape.axes().map(axis => fortran.stride(axis)) == [1, 2, 6]
expect c.position_of(Element { i: 1, j: 2, k: 1 }) == 21
expect fortran.position_of(Element { i: 1, j: 2, k: 3 }) == 14

// Lists the elements as a textbook does, with loops and no strides.
fn written_out(layout: Layout) -> List<Element> {
  (shape, first) = (layout.shape, layout.first_index)
  var elements = List<Element>()
  for i in first..first + shape.i {
    for j in first..first + shape.j {
      for k in first..first + (shape.k else 1) {
        elements.push(Element { i, j, k: if shape.k is none { none } else { k } })
      }
    }
  }

  if layout.order == :column_major { elements.sort_by(it => (it.k else 0, it.j, it.i)) }
  elements
}

test "memory holds the elements in the textbook's order" (layout: Layout) {
  expect layout.elements() == written_out(layout)
  expect written_out(layout).map(element => layout.position_of(element)) == layout.positions()
}

test "loops with the slowest axis outermost read memory consecutively" (layout: Layout) {
  expect layout.visits(layout.slowest_first()) == written_out(layout)
}

test "loops the other way round jump about" {
  layout = Layout { ..c, shape: Shape { i: 2, j: 3 } }
  expect layout.visits([:j, :i]).map(element => layout.position_of(element)) == [0, 3, 1, 4, 2, 5]
}
