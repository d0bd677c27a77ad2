test "each language's loop covers the whole of its axis" {
  (order, first_index, header, body) = each(
    (Order.row_major, 0, "for (j = 0; j < 5; j++)", "total += A[i][j];"),
    (Order.row_major, 1, "for j := 1 to 5 do", "total := total + A[i,j];"),
    (Order.column_major, 0, "for j in range(5):", "total += A[i,j]"),
    (Order.column_major, 1, "do j = 1, 5", "total = total + A(i,j)"),
  )
  stored = Layout { shape: Shape { i: 3, j: 5 }, order, first_index }
  expect loop_header(stored, :j) == header and loop_body(stored) == body
}
