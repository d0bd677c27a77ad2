test "each language's loop covers the whole of its axis" {
  (order, first_index, header, body) = each(
    (Order.row_major, 0, "for (j = 0; j < 5; j++)", "total += A[i][j];"),
    (Order.row_major, 1, "for j := 1 to 5 do", "total := total + A[i,j];"),
    (Order.column_major, 0, "for j in range(5):", "total += A[i,j]"),
    (Order.column_major, 1, "do j = 1, 5", "total = total + A(i,j)"),
  )
  stored = Layout { shape: Shape { i: 3, j: 5 }, order, first_index }
  expect loop_header(stored, :j) == header and loop_body(stored) == body
}

test "a forgotten product's working shows the stride that it really uses" {
  stored = Layout { shape: Shape { i: 2, j: 3, k: 4 }, order: :column_major, first_index: 1 }
  used = Arithmetic { layout: stored, slip: :forgotten_product }
  expect working(used, Element { i: 2, j: 3, k: 4 }) == "(4 − 1) × 3 + (3 − 1) × 2 + (2 − 1) = 14"
  expect strides(used) == "1 for i, 2 for j, 3 for k"
}
