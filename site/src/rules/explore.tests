import ../fixtures { each_of }

test "some lengths are always found" {
  stated = each_of(convention.all)
  for first in 2..=6 {
    for second in 2..=6 {
      for kept in [none, some(Axis.i), some(Axis.j)] {
        expect stated.layout(shortened(Extents { first, second }, stated, kept)).positions().size
          <= 36
      }
    }
  }
}
