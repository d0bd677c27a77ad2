import ../rules/layout { Shape }

test "each language's loop covers the whole of its axis" {
  (order, first_index, header, body) = each(
    (Order.row_major, 0, "for (j = 0; j < 5; j++)", "total += A[i][j];"),
    (Order.row_major, 1, "for j := 1 to 5 do", "total := total + A[i,j];"),
    (Order.column_major, 0, "for j in range(5):", "total += A[i,j]"),
    (Order.column_major, 1, "do j = 1, 5", "total = total + A(i,j)"),
  )
  stored = Layout { shape: Shape { i: 3, j: 5 }, order, first_index }
  expect loop_header(stored, :j) == header and loop_body(stored) == body
}

test "with a halo, the declaration takes it in and the loops leave it out" {
  (order, first_index, declared, header) = each(
    (Order.row_major, 0, "A[6][5]", "for (i = 1; i <= 4; i++)"),
    (Order.row_major, 1, "A[1..6,1..5]", "for i := 2 to 5 do"),
    (Order.column_major, 0, "A(0:5,0:4)", "do i = 1, 4"),
    (Order.column_major, 1, "A(1:6,1:5)", "do i = 2, 5"),
  )
  stored = Layout { shape: Shape { i: 6, j: 5 }, order, first_index, packing: :halo }
  expect declaration(stored) == declared and loop_header(stored, :i) == header
}

test "a forgotten product's working shows the stride that it really uses" {
  stored = Layout { shape: Shape { i: 2, j: 3, k: 4 }, order: :column_major, first_index: 1 }
  used = Arithmetic { layout: stored, slip: :forgotten_product }
  expect working(used, Element { i: 2, j: 3, k: 4 }) == "(4 − 1) × 3 + (3 − 1) × 2 + (2 − 1) = 14"
  expect strides(used) == "1 for i, 2 for j, 3 for k"
}
