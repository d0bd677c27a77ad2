// Where the elements of an array sit in one long row of memory.

pub type Axis = i | j | k
pub type Order = row_major | column_major

// The number that counting starts from.
pub type Origin = Int where 0 <= it <= 1

// The arrays are small enough to draw, and to count by eye.
pub type Length = Int where 1 <= it <= 8
pub type Index = Int where 0 <= it <= 8

// A halo is the first and last element of each axis, and counts in the shape. Padding is unused
// positions after each run of the fastest index, and doesn't.
pub type Packing = plain | halo | padded

pub const pad_to = 4

// A longer row of memory is too hard to read.
pub const most_positions = 36

// An array with two dimensions has no k, and neither do its elements.
pub data Shape { i: Length, j: Length, k: Length? = none }

// An element is named by its indices, as they're written in a program.
pub data Element { i: Index, j: Index, k: Index? = none }

pub data Layout {
  shape: Shape,
  order: Order,
  first_index: Origin,
  first_position: Origin = 0,
  packing: Packing = :plain,
}

pub fn Shape.axes(self) -> List<Axis> {
  if @k is none { [:i, :j] } else { [:i, :j, :k] }
}

pub fn Shape.length(self, axis: Axis) -> Length {
  match axis {
    :i => @i
    :j => @j
    :k => @k else 1
  }
}

pub fn Shape.count(self) -> Int { @i * @j * @length(:k) }

pub fn Element.moved(self, axis: Axis, index: Index) -> Element {
  match axis {
    :i => Element { ..self, i: index }
    :j => Element { ..self, j: index }
    :k => Element { ..self, k: index }
  }
}

// The axes, from the one whose index changes least often in memory to the one that changes most.
pub fn Layout.slowest_first(self) -> List<Axis> {
  match @order {
    :row_major => @shape.axes()
    :column_major => @shape.axes().reversed()
  }
}

pub fn Layout.fastest(self) -> Axis {
  if @order == :column_major { :i } else if @shape.k is none { :j } else { :k }
}

// The length that memory has room for along an axis, padding and all.
fn Layout.room(self, axis: Axis) -> Length {
  length = @shape.length(axis)
  if @packing == :padded and axis == @fastest() { length.ceil_div(pad_to) * pad_to } else { length }
}

pub fn Layout.leading_dimension(self) -> Length { @room(@fastest()) }

pub fn Layout.position_count(self) -> Int { @room(:i) * @room(:j) * @room(:k) }

// How far one step along an axis moves through memory.
pub fn Layout.stride(self, axis: Axis) -> Int {
  match (@order, axis) {
    (:row_major, :i) => @room(:j) * @room(:k)
    (:row_major, :j) => @room(:k)
    (:row_major, :k) => 1
    (:column_major, :i) => 1
    (:column_major, :j) => @room(:i)
    (:column_major, :k) => @room(:i) * @room(:j)
  }
}

pub fn Layout.index(self, element: Element, axis: Axis) -> Index {
  match axis {
    :i => element.i
    :j => element.j
    :k => element.k else @first_index
  }
}

// How many steps an element is from the start of an axis.
pub fn Layout.steps(self, element: Element, axis: Axis) -> Int {
  @index(element, axis) - @first_index
}

pub fn Layout.has(self, element: Element) -> Bool {
  (element.k is none) == (@shape.k is none)
    and 0 <= @steps(element, :i) < @shape.i
    and 0 <= @steps(element, :j) < @shape.j
    and 0 <= @steps(element, :k) < @shape.length(:k)
}

// How many elements at each end of an axis are halo. An axis that the array lacks has none.
pub fn Layout.halo_width(self, axis: Axis) -> Int {
  if @packing == :halo and @shape.length(axis) > 2 { 1 } else { 0 }
}

// The interior is all of an array but its halo, so most arrays are all interior.
pub fn Layout.interior_start(self, axis: Axis) -> Index { @first_index + @halo_width(axis) }

pub fn Layout.interior_length(self, axis: Axis) -> Length {
  @shape.length(axis) - 2 * @halo_width(axis)
}

pub fn Layout.interior_end(self, axis: Axis) -> Index {
  @interior_start(axis) + @interior_length(axis) - 1
}

pub fn Layout.is_interior(self, element: Element) -> Bool {
  (element.k is none) == (@shape.k is none)
    and @interior_start(:i) <= @index(element, :i) <= @interior_end(:i)
    and @interior_start(:j) <= @index(element, :j) <= @interior_end(:j)
    and @interior_start(:k) <= @index(element, :k) <= @interior_end(:k)
}

pub fn Layout.has_position(self, position: Int) -> Bool {
  @first_position <= position < @first_position + @position_count()
}

pub fn Layout.positions(self) -> List<Int> {
  List.filled_by(@position_count(), offset => @first_position + offset)
}

// Like compiled code, this doesn't check bounds. Someone who has the wrong layout in mind doesn't
// either, and the drill has to follow their arithmetic.
pub fn Layout.position_of(self, element: Element) -> Int {
  @first_position
    + @steps(element, :i) * @stride(:i)
    + @steps(element, :j) * @stride(:j)
    + @steps(element, :k) * @stride(:k)
}

// This is none where there's padding.
pub fn Layout.element_at(self, position: Int) -> Element? {
  require @has_position(position)

  found = @indices_at(position)
  if @has(found) { found } else { none }
}

fn Layout.indices_at(self, position: Int) -> Element {
  require @has_position(position)

  Element {
    i: @index_at(position, :i),
    j: @index_at(position, :j),
    k: if @shape.k is none { none } else { @index_at(position, :k) },
  }
}

fn Layout.index_at(self, position: Int, axis: Axis) -> Index {
  require @has_position(position)

  @first_index + (position - @first_position) / @stride(axis) % @room(axis)
}

// All the elements, in the order that memory holds them.
pub fn Layout.elements(self) -> List<Element> {
  claim every element in result { @has(element) }
  claim result.size == @shape.count()

  packed = Layout { ..self, packing: :plain }
  packed.positions().map(position => packed.indices_at(position))
}

pub fn Layout.interior(self) -> List<Element> {
  @elements().filter(element => @is_interior(element))
}

// The elements in the order that nested loops visit them. The outermost loop comes first.
pub fn Layout.visits(self, loops: [Axis]) -> List<Element> {
  claim every element in result { @is_interior(element) }

  @interior().sorted_by(element => loops.map(axis => @index(element, axis)))
}

pub proof fn every_element_has_a_position(layout: Layout, element: Element) {
  require layout.has(element)
  claim layout.has_position(layout.position_of(element))
  claim layout.element_at(layout.position_of(element)) == element

  (i, j, k) = (layout.steps(element, :i), layout.steps(element, :j), layout.steps(element, :k))
  match layout.order {
    :row_major => digits_read_back(i, j, k, layout.room(:i), layout.room(:j), layout.room(:k))
    :column_major => digits_read_back(k, j, i, layout.room(:k), layout.room(:j), layout.room(:i))
  }
}

pub proof fn every_position_has_an_element_or_padding(layout: Layout, position: Int) {
  require layout.has_position(position)

  spec offset = position - layout.first_position
  claim match layout.element_at(position) {
    some(element) => layout.has(element) and layout.position_of(element) == position
    none => layout.packing == :padded
  }

  match layout.order {
    :row_major => digits_add_up(offset, layout.room(:i), layout.room(:j), layout.room(:k))
    :column_major => digits_add_up(offset, layout.room(:k), layout.room(:j), layout.room(:i))
  }
}

// Each row or column, even the last, takes up the least multiple of 4 that has room for it, and its
// elements come first. No other array has a position to spare.
pub proof fn padding_follows_each_run(layout: Layout, position: Int) {
  require layout.shape.k is none and layout.has_position(position)

  spec runs = if layout.order == :row_major { layout.shape.i } else { layout.shape.j }
  spec length = if layout.order == :row_major { layout.shape.j } else { layout.shape.i }
  spec leading = layout.leading_dimension()
  claim if layout.packing == :padded {
    leading % 4 == 0 and length <= leading < length + 4
  } else {
    leading == length
  }

  claim layout.position_count() == runs * leading
  claim (layout.element_at(position) is none)
    == ((position - layout.first_position) % leading >= length)
}

pub proof fn no_position_is_shared(layout: Layout, a: Element, b: Element) {
  require layout.has(a) and layout.has(b) and a != b
  claim layout.position_of(a) != layout.position_of(b)

  every_element_has_a_position(layout, a)
  every_element_has_a_position(layout, b)
}

// This is what the two orders mean. Memory is sorted by the indices, read from the first for
// row-major storage and from the last for column-major.
pub proof fn memory_is_in_the_stated_order(layout: Layout, a: Element, b: Element) {
  require layout.has(a) and layout.has(b)

  spec comes_first = match layout.order {
    :row_major => (a.i, a.j, layout.index(a, :k)) < (b.i, b.j, layout.index(b, :k))
    :column_major => (layout.index(a, :k), a.j, a.i) < (layout.index(b, :k), b.j, b.i)
  }

  claim if comes_first { layout.position_of(a) < layout.position_of(b) }
}

// An offset is a number with three digits, x, y and z, whose bases are the lengths a, b and c.
proof fn digits_read_back(x: Int, y: Int, z: Int, a: Int, b: Int, c: Int) {
  require 0 <= x < a and 0 <= y < b and 0 <= z < c

  spec offset = x * (b * c) + y * c + z
  claim 0 <= offset < a * b * c
  claim offset / (b * c) % a == x and offset / c % b == y and offset % c == z

  divides(offset, c, x * b + y, z)      // The remainder is z.
  divides(x * b + y, b, x, y)           // Dividing that quotient leaves y.
  divides(offset, b * c, x, y * c + z)  // Dividing by both lengths gives x.
}

proof fn digits_add_up(offset: Int, a: Int, b: Int, c: Int) {
  require a > 0 and b > 0 and c > 0 and 0 <= offset < a * b * c
  claim offset == offset / (b * c) % a * (b * c) + offset / c % b * c + offset % c
}

proof fn divides(number: Int, divisor: Int, quotient: Int, remainder: Int) {
  require number == quotient * divisor + remainder and quotient >= 0 and 0 <= remainder < divisor
  claim number / divisor == quotient and number % divisor == remainder
}
