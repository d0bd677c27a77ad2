// Slips in the arithmetic of three dimensions. They aren't conventions, so no question states one.
import ./convention { MixUp }
import ./layout { Axis, Element }

// At a tie, the earlier one is blamed.
pub table Slip      | mix_up: MixUp {
  forgotten_product | :miscounted_strides
  i_swapped_with_j  | :swapped_axes
  j_swapped_with_k  | :swapped_axes
}

// The axis that an index ends up on.
pub fn Slip.place_of(self, axis: Axis) -> Axis {
  match (self, axis) {
    (:i_swapped_with_j, :i) | (:j_swapped_with_k, :k) => :j
    (:i_swapped_with_j, :j) => :i
    (:j_swapped_with_k, :j) => :k
    else => axis
  }
}

// The element that's looked for in place of this one.
pub fn Slip.misread(self, element: Element) -> Element {
  match (self, element.k) {
    (:i_swapped_with_j, some(k)) => Element { i: element.j, j: element.i, k }
    (:j_swapped_with_k, some(k)) => Element { i: element.i, j: k, k: element.j }
    else => element
  }
}
