// The array in Explore, and what its controls do to it.
import ./convention { Convention, Dimensions, Extent, Extents, Sizing }
import ./course { OwnArray }
import ./layout { Axis, Order, Origin, most_positions }

// Each number of dimensions keeps its own lengths, since three axes have to be shorter to fit. Only
// the 2D array can have a halo or padding.
pub type Setup {
  pub readonly order: Order = :row_major,
  pub readonly first_index: Origin = 0,
  pub readonly dimensions: Dimensions = 2,
  pub readonly flat_sizing: Sizing = :as_written,
  flat: Extents = Extents { first: 3, second: 5 },
  solid: Extents = Extents { first: 2, second: 4, third: 3 },
}

pub type Change =
  | order(Order)
  | first_index(Origin)
  | dimensions(Dimensions)
  | flat_sizing(Sizing)
  | length(Axis, Extent)

pub fn Setup.new() -> Setup { Setup {} }

pub fn Setup.array(self) -> OwnArray {
  if @dimensions == 2 {
    return OwnArray { stated: @stated(@flat_sizing), extents: @flat }
  }

  OwnArray { stated: @stated(:as_written), extents: @solid }
}

fn Setup.stated(self, sizing: Sizing) -> Convention {
  Convention { order: @order, first_index: @first_index, sizing }
}

// Any change can leave the 2D array too large to draw, so each ends by shortening it.
pub fn Setup.apply(edit self, change: Change) {
  match change {
    :order(order) => @order = order
    :first_index(first_index) => @first_index = first_index
    :dimensions(dimensions) => @dimensions = dimensions
    :flat_sizing(sizing) => @flat_sizing = sizing
    :length(axis, length) if @dimensions == 2 => @flat = @flat.with_length(axis, length)
    :length(axis, length) => @solid = @solid.with_length(axis, length)
  }

  kept: Axis? = if change is :length(axis, _) { axis } else { none }
  @flat = shortened(@flat, @stated(@flat_sizing), kept)
}

// The lengths that fill the most of memory without overflowing it. Only the axis that isn't `kept`
// is shortened, so that a slider stays where it's put.
fn shortened(wanted: Extents, stated: Convention, kept: Axis?) -> Extents {
  require wanted.third is none
  claim stated.layout(result).position_count() <= 36
  claim result.first <= wanted.first and result.second <= wanted.second and result.third is none
  claim (kept != Axis.i or result.first == wanted.first)
    and (kept != Axis.j or result.second == wanted.second)
  claim if stated.layout(wanted).position_count() <= 36 { result == wanted }

  if stated.layout(wanted).position_count() <= most_positions { return wanted }
  var shorter = List<Extents>()
  for i in 2..=wanted.first {
    for j in 2..=wanted.second { shorter.push(Extents { first: i, second: j }) }
  }

  fitting = shorter.filter(size => {
    stated.layout(size).position_count() <= most_positions
      and (kept != Axis.i or size.first == wanted.first)
      and (kept != Axis.j or size.second == wanted.second)
  })

  fitting.max_by(size => (stated.layout(size).position_count(), size.first * size.second))
    else panic("an axis of 2 always fits")
}
