// Writing arrays as programmers do. Each order and first index has a language that really uses it.
import ../rules/layout { Axis, Element, Layout, Order, Origin, Shape }
import ../rules/question { Question }
import ../rules/slip { Arithmetic }

pub table Language | title: Str             | opening: Str | separator: Str | closing: Str {
  c                | "C"                    | "A["         | "]["           | "]"
  fortran          | "Fortran"              | "A("         | ","            | ")"
  numpy            | "NumPy with order='F'" | "A["         | ","            | "]"
  pascal           | "Pascal's array[1..n]" | "A["         | ","            | "]"
}

pub table language(order: Order, first_index: Origin) -> Language {
  :row_major    | 0 => :c
  :row_major    | _ => :pascal
  :column_major | 0 => :numpy
  :column_major | _ => :fortran
}

pub fn written_in(stored: Layout) -> Text {
  syntax = language(stored.order, stored.first_index)
  if syntax == :pascal { "Pascal" } else { syntax.title }
}

fn subscripted(stored: Layout, subscript: fn(Axis) -> Text) -> Text {
  syntax = language(stored.order, stored.first_index)
  subscripts = stored.shape.axes().map(axis => subscript(axis))
  "{syntax.opening}{subscripts.join(syntax.separator)}{syntax.closing}"
}

pub fn element_name(stored: Layout, element: Element) -> Text {
  subscripted(stored, axis => "{stored.index(element, axis)}")
}

pub fn slice_name(stored: Layout, through: Element, along: Axis) -> Text {
  subscripted(stored, axis => if axis == along { ":" } else { "{stored.index(through, axis)}" })
}

pub fn request_name(asked: Question) -> Text {
  match asked.request {
    :locate(element) => element_name(asked.layout(), element)
    :slice(through, along) => slice_name(asked.layout(), through, along)
    :loops => "Loops"
  }
}

pub fn loop_header(stored: Layout, axis: Axis) -> Text {
  (name, length) = (axis.name, stored.shape.length(axis))
  match language(stored.order, stored.first_index) {
    :c => "for ({name} = 0; {name} < {length}; {name}++)"
    :fortran => "do {name} = 1, {length}"
    :numpy => "for {name} in range({length}):"
    :pascal => "for {name} := 1 to {length} do"
  }
}

pub fn loop_body(stored: Layout) -> Text {
  element = subscripted(stored, axis => axis.name)
  match language(stored.order, stored.first_index) {
    :c => "total += {element};"
    :fortran => "total = total + {element}"
    :numpy => "total += {element}"
    :pascal => "total := total + {element};"
  }
}

pub fn shape_name(shape: Shape) -> Text {
  shape.axes().map(axis => "{shape.length(axis)}").join(" × ")
}

// The sum that gives an element's position, as in "(3 − 1) × 4 + (2 − 1) = 9".
pub fn working(used: Arithmetic, element: Element) -> Text {
  stored = used.layout
  var terms = used.slowest_first().map(axis => {
    (index, stride) = (stored.index(element, axis), used.stride(axis))
    steps = if stored.first_index == 0 { "{index}" } else { "({index} − 1)" }
    if stride == 1 { steps } else { "{steps} × {stride}" }
  })

  if stored.first_position == 1 { terms.insert(0, "1") }
  "{terms.join(" + ")} = {used.position_of(element)}"
}

pub fn strides(used: Arithmetic) -> Text {
  used.layout.shape.axes().map(axis => "{used.stride(axis)} for {axis.name}").join(", ")
}
