// How someone works out a position, rightly or not.
import ./layout { Axis, Element, Index, Layout }
import ./slip { Slip }

// The layout that they have in mind, and any slip that they make.
pub data Arithmetic { layout: Layout, slip: Slip? = none }
  where slip is none or layout.shape.k is not none

fn Arithmetic.place_of(self, axis: Axis) -> Axis { @slip?.place_of(axis) else axis }

// The indices, in the order that their terms are added.
pub fn Arithmetic.slowest_first(self) -> List<Axis> {
  @layout.slowest_first().map(axis => @place_of(axis))
}

// What each step of an index is multiplied by.
pub fn Arithmetic.stride(self, axis: Axis) -> Int {
  match (@slip, @layout.order, axis) {
    (some(:forgotten_product), :row_major, :i) | (some(:forgotten_product), :column_major, :k) =>
      @layout.shape.j
    else => @layout.stride(@place_of(axis))
  }
}

pub fn Arithmetic.position_of(self, element: Element) -> Int {
  claim if @slip is none { result == @layout.position_of(element) }

  @layout.first_position
    + @layout.steps(element, :i) * @stride(:i)
    + @layout.steps(element, :j) * @stride(:j)
    + @layout.steps(element, :k) * @stride(:k)
}

// The slowest index is multiplied by the length of j alone, and all else is as it's stated.
pub proof fn a_forgotten_product_leaves_out_a_length(stored: Layout, element: Element) {
  require stored.shape.k is not none and stored.packing != :padded

  spec (nx, ny, nz) = (stored.shape.i, stored.shape.j, stored.shape.length(:k))
  spec (i, j, k) = (stored.steps(element, :i), stored.steps(element, :j), stored.steps(element, :k))
  claim Arithmetic { layout: stored, slip: :forgotten_product }.position_of(element)
    == stored.first_position + match stored.order {
      :row_major => i * ny + j * nz + k
      :column_major => k * ny + j * nx + i
    }
}

// The two indices change places, and the array keeps its size.
pub proof fn a_swap_finds_another_element(
  stored: Layout,
  made: Slip,
  i: Index,
  j: Index,
  k: Index,
) {
  require stored.shape.k is not none and made != :forgotten_product

  spec other = if made == :i_swapped_with_j {
    Element { i: j, j: i, k }
  } else {
    Element { i, j: k, k: j }
  }

  claim made.misread(Element { i, j, k }) == other
  claim Arithmetic { layout: stored, slip: made }.position_of(Element { i, j, k })
    == stored.position_of(other)
}
