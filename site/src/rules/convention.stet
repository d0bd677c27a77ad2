// The conventions that turn an array's written size into a layout, and the ways to mix them up.
import ./layout { Element, Layout, Order, Origin, Shape }

// There's room for an axis to be one longer or shorter than it's written.
pub type Extent = Int where 2 <= it <= 6
pub data Extents { first: Extent, second: Extent, third: Extent? = none }

// How the written size gives the lengths of the axes. A miscounted stride is the true stride of an
// array with other lengths, so each miscount is a convention that a question can state.
pub type Sizing = as_written | reversed | one_shorter | one_longer

pub data Convention {
  order: Order,
  first_index: Origin,
  first_position: Origin = 0,
  sizing: Sizing = :as_written,
}

pub const c = Convention { order: :row_major, first_index: 0 }
pub const fortran = Convention { order: :column_major, first_index: 1 }
pub const all: List<Convention> = every_convention()

pub type MixUp = swapped_axes | wrong_origin | miscounted_strides

// The parts of a convention, and what it's called to get each one wrong.
pub table Part   | mix_up: MixUp {
  order          | :swapped_axes
  first_index    | :wrong_origin
  first_position | :wrong_origin
  sizing         | :miscounted_strides
}

fn every_convention() -> List<Convention> {
  var found = List<Convention>()
  for sizing in Sizing.all {
    for first_position in 0..=1 {
      for first_index in 0..=1 {
        for order in Order.all {
          found.push(Convention { order, first_index, first_position, sizing })
        }
      }
    }
  }

  found
}

fn Extents.shape(self, sizing: Sizing) -> Shape {
  match sizing {
    :as_written => Shape { i: @first, j: @second, k: @third }
    :one_shorter => Shape { i: @first - 1, j: @second - 1, k: @third.map(third => third - 1) }
    :one_longer => Shape { i: @first + 1, j: @second + 1, k: @third.map(third => third + 1) }
    :reversed => match @third {
      some(third) => Shape { i: third, j: @second, k: @first }
      none => Shape { i: @second, j: @first }
    }
  }
}

pub fn Convention.layout(self, extents: Extents) -> Layout {
  Layout {
    shape: extents.shape(@sizing),
    order: @order,
    first_index: @first_index,
    first_position: @first_position,
  }
}

pub fn Convention.agrees_on(self, other: Convention, part: Part) -> Bool {
  match part {
    :order => @order == other.order
    :first_index => @first_index == other.first_index
    :first_position => @first_position == other.first_position
    :sizing => @sizing == other.sizing
  }
}

pub fn Convention.differences(self, other: Convention) -> List<Part> {
  claim result.size
    == [
      @order != other.order,
      @first_index != other.first_index,
      @first_position != other.first_position,
      @sizing != other.sizing,
    ].count_of(true)

  Part.all.filter(part => not @agrees_on(other, part))
}

// Reading A[i][j] as A[j][i] comes to the same as having the other order and the size reversed.
pub fn Convention.transposes(self, other: Convention) -> Bool {
  @order != other.order
    and (@sizing, other.sizing) is (:as_written, :reversed) | (:reversed, :as_written)
}

// The parts that someone has got wrong. A transpose changes two, but it's one mistake, of order.
pub fn Convention.mistakes(self, other: Convention) -> List<Part> {
  claim result.size == @differences(other).size - (if @transposes(other) { 1 } else { 0 })

  @differences(other).filter(part => part != :sizing or not @transposes(other))
}

pub fn Convention.mix_ups(self, other: Convention) -> List<MixUp> {
  MixUp.all.filter(mix_up => @mistakes(other).any(part => part.mix_up == mix_up))
}

// Whether each part comes from a or from b, as it does for someone who has half mended a mix-up.
pub fn Convention.is_blend_of(self, a: Convention, b: Convention) -> Bool {
  Part.all.all(part => @agrees_on(a, part) or @agrees_on(b, part))
}

pub proof fn none_is_left_out(convention: Convention) { claim all.has(convention) }

pub proof fn a_layout_is_as_stated(stated: Convention, extents: Extents) {
  spec stored = stated.layout(extents)
  spec written = lengths(extents.first, extents.second, extents.third)
  claim stored.order == stated.order
  claim stored.first_index == stated.first_index and stored.first_position == stated.first_position
  claim lengths(stored.shape.i, stored.shape.j, stored.shape.k) == match stated.sizing {
    :as_written => written
    :reversed => written.reversed()
    :one_shorter => written.map(length => length - 1)
    :one_longer => written.map(length => length + 1)
  }
}

pub proof fn a_transpose_reads_the_indices_backward(
  reading: Convention,
  stated: Convention,
  extents: Extents,
  element: Element,
) {
  require reading.transposes(stated) and (element.k is none) == (extents.third is none)
  require reading.agrees_on(stated, :first_index) and reading.agrees_on(stated, :first_position)

  spec backward = match element.k {
    some(k) => Element { i: k, j: element.j, k: element.i }
    none => Element { i: element.j, j: element.i }
  }

  claim reading.layout(extents).position_of(element) == stated.layout(extents).position_of(backward)
}

spec fn lengths(first: Int, second: Int, third: Int?) -> List<Int> {
  if third is some(last) { [first, second, last] } else { [first, second] }
}

test "each sizing gives its own lengths" {
  extents = Extents { first: 2, second: 3, third: 5 }
  expect Sizing.all.map(sizing => extents.shape(sizing)) == [
    Shape { i: 2, j: 3, k: 5 },
    Shape { i: 5, j: 3, k: 2 },
    Shape { i: 1, j: 2, k: 4 },
    Shape { i: 3, j: 4, k: 6 },
  ]
}

expect c.mix_ups(fortran) == [:swapped_axes, :wrong_origin]
expect c.mix_ups(Convention { ..c, first_index: 1, first_position: 1 }) == [:wrong_origin]
expect all.count(blend => blend.is_blend_of(c, fortran)) == 4
