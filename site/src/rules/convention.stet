// The conventions that turn an array's written size into a layout, and the ways to mix them up.
import ./layout { Axis, Element, Layout, Order, Origin, Packing, Shape }

// There's room for an axis to be one shorter than it's written, or to have a halo.
pub type Extent = Int where 2 <= it <= 6
pub data Extents { first: Extent, second: Extent, third: Extent? = none }
pub type Dimensions = Int where 2 <= it <= 3

// How the written size gives the lengths of the axes. A miscounted stride is the true stride of an
// array with other lengths, so each miscount is a convention that a question can state.
pub table Sizing     | packing: Packing | is_reversed: Bool {
  as_written         | :plain           | false
  reversed           | :plain           | true
  one_shorter        | :plain           | false
  one_longer         | :plain           | false
  with_halo          | :halo            | false
  reversed_with_halo | :halo            | true
  padded             | :padded          | false
  reversed_padded    | :padded          | true
}

pub data Convention {
  order: Order,
  first_index: Origin,
  first_position: Origin = 0,
  sizing: Sizing = :as_written,
}

pub const c = Convention { order: :row_major, first_index: 0 }
pub const fortran = Convention { order: :column_major, first_index: 1 }
pub const all: List<Convention> = every_convention()
pub const plain: List<Convention> = all.filter(convention => convention.packing() == :plain)

pub type MixUp = swapped_axes | wrong_origin | miscounted_strides

// The parts of a convention, and what it's called to get each one wrong.
pub table Part   | mix_up: MixUp {
  order          | :swapped_axes
  first_index    | :wrong_origin
  first_position | :wrong_origin
  sizing         | :miscounted_strides
}

fn every_convention() -> List<Convention> {
  var found = List<Convention>()
  for sizing in Sizing.all {
    for first_position in 0..=1 {
      for first_index in 0..=1 {
        for order in Order.all {
          found.push(Convention { order, first_index, first_position, sizing })
        }
      }
    }
  }

  found
}

pub fn Extents.dimensions(self) -> Dimensions {
  if @third is none { 2 } else { 3 }
}

// These two take the lengths in the order that they're written, with i's first.
pub fn Extents.length(self, axis: Axis) -> Extent? {
  match axis {
    :i => @first
    :j => @second
    :k => @third
  }
}

pub fn Extents.with_length(self, axis: Axis, length: Extent) -> Extents {
  match axis {
    :i => Extents { ..self, first: length }
    :j => Extents { ..self, second: length }
    :k => Extents { ..self, third: length }
  }
}

// How much the lengths differ, added up over the axes.
pub fn Extents.distance(self, other: Extents) -> Int {
  claim result >= 0 and (result == 0) == (self == other)

  (@first - other.first).abs()
    + (@second - other.second).abs()
    + ((@third else 0) - (other.third else 0)).abs()
}

fn Extents.shape(self, sizing: Sizing) -> Shape {
  more = match sizing {
    :one_shorter => -1
    :one_longer => 1
    :with_halo | :reversed_with_halo => 2
    :as_written | :reversed | :padded | :reversed_padded => 0
  }

  (first, second) = (@first + more, @second + more)
  match (sizing.is_reversed, @third) {
    (false, none) => Shape { i: first, j: second }
    (true, none) => Shape { i: second, j: first }
    (false, some(third)) => Shape { i: first, j: second, k: third + more }
    (true, some(third)) => Shape { i: third + more, j: second, k: first }
  }
}

pub fn Convention.packing(self) -> Packing { @sizing.packing }

pub fn Convention.layout(self, extents: Extents) -> Layout {
  Layout {
    shape: extents.shape(@sizing),
    order: @order,
    first_index: @first_index,
    first_position: @first_position,
    packing: @packing(),
  }
}

pub fn Convention.agrees_on(self, other: Convention, part: Part) -> Bool {
  match part {
    :order => @order == other.order
    :first_index => @first_index == other.first_index
    :first_position => @first_position == other.first_position
    :sizing => @sizing == other.sizing
  }
}

pub fn Convention.differences(self, other: Convention) -> List<Part> {
  claim result.size
    == [
      @order != other.order,
      @first_index != other.first_index,
      @first_position != other.first_position,
      @sizing != other.sizing,
    ].count_of(true)

  Part.all.filter(part => not @agrees_on(other, part))
}

// Reading A[i][j] as A[j][i] comes to the same as having the other order and the size reversed.
// Any halo or padding is kept.
pub fn Convention.transposes(self, other: Convention) -> Bool {
  @order != other.order and (reverses(@sizing, other.sizing) or reverses(other.sizing, @sizing))
}

fn reverses(sizing: Sizing, other: Sizing) -> Bool {
  (sizing, other) is (:reversed, :as_written)
    | (:reversed_with_halo, :with_halo)
    | (:reversed_padded, :padded)
}

// Whether its size is the stated one, with just the halo or the padding left out.
pub fn Convention.forgets(self, stated: Convention) -> Bool {
  stated.packing() != :plain
    and @sizing == (if stated.sizing.is_reversed { Sizing.reversed } else { :as_written })
}

// Nobody is thought to imagine a halo or padding that the question doesn't speak of.
pub fn Convention.is_tried_for(self, stated: Convention) -> Bool {
  @packing() == :plain or @packing() == stated.packing()
}

// The parts that someone has got wrong. A transpose changes two, but it's one mistake, of order.
pub fn Convention.mistakes(self, other: Convention) -> List<Part> {
  claim result.size == @differences(other).size - (if @transposes(other) { 1 } else { 0 })

  @differences(other).filter(part => part != :sizing or not @transposes(other))
}

pub fn Convention.mix_ups(self, other: Convention) -> List<MixUp> {
  MixUp.all.filter(mix_up => @mistakes(other).any(part => part.mix_up == mix_up))
}

// Whether each part comes from a or from b, as it does for someone who has half mended a mix-up.
pub fn Convention.is_blend_of(self, a: Convention, b: Convention) -> Bool {
  Part.all.all(part => @agrees_on(a, part) or @agrees_on(b, part))
}

pub proof fn none_is_left_out(convention: Convention) { claim all.has(convention) }

pub proof fn a_layout_is_as_stated(stated: Convention, extents: Extents) {
  spec stored = stated.layout(extents)
  spec written = lengths(extents.first, extents.second, extents.third)
  claim stored.order == stated.order
  claim stored.first_index == stated.first_index and stored.first_position == stated.first_position
  claim lengths(stored.shape.i, stored.shape.j, stored.shape.k) == match stated.sizing {
    :as_written | :padded => written
    :reversed | :reversed_padded => written.reversed()
    :one_shorter => written.map(length => length - 1)
    :one_longer => written.map(length => length + 1)
    :with_halo => written.map(length => length + 2)
    :reversed_with_halo => written.reversed().map(length => length + 2)
  }

  claim (stored.packing == :halo) == (stated.sizing is :with_halo | :reversed_with_halo)
  claim (stored.packing == :padded) == (stated.sizing is :padded | :reversed_padded)
}

// The size is the interior's, and the halo has the first index. Any other array is all interior.
pub proof fn the_interior_is_as_stated(
  stated: Convention,
  first: Extent,
  second: Extent,
  at: Element,
) {
  require at.k is none

  spec stored = stated.layout(Extents { first, second })
  spec (i, j) = (at.i - stated.first_index, at.j - stated.first_index)
  claim stored.is_interior(at) == match stated.sizing {
    :with_halo => 1 <= i <= first and 1 <= j <= second
    :reversed_with_halo => 1 <= i <= second and 1 <= j <= first
    else => stored.has(at)
  }
}

// Forgetting keeps the lengths as they're written, and has neither a halo nor padding.
pub proof fn forgetting_leaves_the_written_size(reading: Convention, stated: Convention) {
  claim reading.forgets(stated)
    == ((stated.sizing, reading.sizing) is (:with_halo | :padded, :as_written)
      | (:reversed_with_halo | :reversed_padded, :reversed))
}

pub proof fn a_transpose_reads_the_indices_backward(
  reading: Convention,
  stated: Convention,
  extents: Extents,
  element: Element,
) {
  require reading.transposes(stated) and (element.k is none) == (extents.third is none)
  require reading.agrees_on(stated, :first_index) and reading.agrees_on(stated, :first_position)

  spec backward = match element.k {
    some(k) => Element { i: k, j: element.j, k: element.i }
    none => Element { i: element.j, j: element.i }
  }

  claim reading.layout(extents).position_of(element) == stated.layout(extents).position_of(backward)
}

spec fn lengths(first: Int, second: Int, third: Int?) -> List<Int> {
  if third is some(last) { [first, second, last] } else { [first, second] }
}

test "each sizing gives its own lengths" {
  extents = Extents { first: 2, second: 3, third: 5 }
  expect Sizing.all.map(sizing => extents.shape(sizing)) == [
    Shape { i: 2, j: 3, k: 5 },
    Shape { i: 5, j: 3, k: 2 },
    Shape { i: 1, j: 2, k: 4 },
    Shape { i: 3, j: 4, k: 6 },
    Shape { i: 4, j: 5, k: 7 },
    Shape { i: 7, j: 5, k: 4 },
    Shape { i: 2, j: 3, k: 5 },
    Shape { i: 5, j: 3, k: 2 },
  ]
}

expect all.size == 64 and plain.size == 32
expect c.mix_ups(fortran) == [:swapped_axes, :wrong_origin]
expect c.mix_ups(Convention { ..c, first_index: 1, first_position: 1 }) == [:wrong_origin]
expect all.count(blend => blend.is_blend_of(c, fortran)) == 4
