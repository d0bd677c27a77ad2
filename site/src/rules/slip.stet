// Slips in the arithmetic of three dimensions. They aren't conventions, so no question states one.
import ./convention { MixUp }
import ./layout { Axis, Element, Layout }

pub table Slip      | mix_up: MixUp {
  forgotten_product | :miscounted_strides
}

// How someone works out a position: the layout that they have in mind, and any slip that they make.
pub data Arithmetic { layout: Layout, slip: Slip? = none }

// The indices, in the order that their terms are added.
pub fn Arithmetic.slowest_first(self) -> List<Axis> { @layout.slowest_first() }

// What each step of an index is multiplied by.
pub fn Arithmetic.stride(self, axis: Axis) -> Int {
  match (@slip, @layout.order, axis) {
    (some(:forgotten_product), :row_major, :i) | (some(:forgotten_product), :column_major, :k) =>
      @layout.shape.j
    else => @layout.stride(axis)
  }
}

pub fn Arithmetic.position_of(self, element: Element) -> Int {
  claim if @slip is none { result == @layout.position_of(element) }

  @layout.first_position
    + @layout.steps(element, :i) * @stride(:i)
    + @layout.steps(element, :j) * @stride(:j)
    + @layout.steps(element, :k) * @stride(:k)
}

// The slowest index is multiplied by the length of j alone, and all else is as it's stated.
pub proof fn a_forgotten_product_leaves_out_a_length(stored: Layout, element: Element) {
  spec (nx, ny, nz) = (stored.shape.i, stored.shape.j, stored.shape.length(:k))
  spec (i, j, k) = (stored.steps(element, :i), stored.steps(element, :j), stored.steps(element, :k))
  claim Arithmetic { layout: stored, slip: :forgotten_product }.position_of(element)
    == stored.first_position + match stored.order {
      :row_major => i * ny + j * nz + k
      :column_major => k * ny + j * nx + i
    }
}
