// Writing arrays as programmers do. Each order and first index has a language that really uses it.
import ../rules/arithmetic { Arithmetic }
import ../rules/layout { Axis, Element, Layout, Order, Origin, Packing }
import ../rules/question { Question }

pub table Language | short_title: Str | title: Str             | opening: Str | separator: Str | closing: Str {
  c                | "C"              | "C"                    | "A["         | "]["           | "]"
  fortran          | "Fortran"        | "Fortran"              | "A("         | ","            | ")"
  numpy            | "NumPy"          | "NumPy with order='F'" | "A["         | ","            | "]"
  pascal           | "Pascal"         | "Pascal's array[1..n]" | "A["         | ","            | "]"
}

// Fortran can declare an axis to start anywhere, and a halo is where it usually does.
pub table language(order: Order, first_index: Origin, packing: Packing) -> Language {
  :row_major    | 0 | _                 => :c
  :row_major    | _ | _                 => :pascal
  :column_major | 0 | :plain or :padded => :numpy
  :column_major | _ | _                 => :fortran
}

pub fn language_of(stored: Layout) -> Language {
  language(stored.order, stored.first_index, stored.packing)
}

pub fn written_in(stored: Layout) -> Text {
  syntax = language_of(stored)
  if syntax == :pascal { syntax.short_title } else { syntax.title }
}

fn subscripted(stored: Layout, subscript: fn(Axis) -> Text) -> Text {
  syntax = language_of(stored)
  subscripts = stored.shape.axes().map(axis => subscript(axis))
  "{syntax.opening}{subscripts.join(syntax.separator)}{syntax.closing}"
}

pub fn element_name(stored: Layout, element: Element) -> Text {
  subscripted(stored, axis => "{stored.index(element, axis)}")
}

// The whole array, halo and all.
pub fn declaration(stored: Layout) -> Text {
  subscripted(stored, axis => {
    (first, length) = (stored.first_index, stored.shape.length(axis))
    match language_of(stored) {
      :c | :numpy => "{length}"
      :fortran => "{first}:{first + length - 1}"
      :pascal => "{first}..{first + length - 1}"
    }
  })
}

// A colon would take in the halo too, so there the index has its name, and a range goes with it.
pub fn slice_name(stored: Layout, through: Element, along: Axis) -> Text {
  free = if stored.packing == :halo { along.name } else { ":" }
  subscripted(stored, axis => if axis == along { free } else { "{stored.index(through, axis)}" })
}

// What follows a slice's name.
pub fn slice_range(stored: Layout, along: Axis) -> Text {
  if stored.packing != :halo { return "" }
  ", for {along.name} from {stored.interior_start(along)} to {stored.interior_end(along)}"
}

pub fn request_name(asked: Question) -> Text {
  match asked.request {
    :locate(element) => element_name(asked.layout(), element)
    :slice(through, along) =>
      slice_name(asked.layout(), through, along) + slice_range(asked.layout(), along)
    :loops => "Loops"
  }
}

pub fn loop_header(stored: Layout, axis: Axis) -> Text {
  (name, first, last) = (axis.name, stored.interior_start(axis), stored.interior_end(axis))
  match language_of(stored) {
    :c if stored.packing == :halo => "for ({name} = {first}; {name} <= {last}; {name}++)"
    :c => "for ({name} = 0; {name} < {last + 1}; {name}++)"
    :fortran => "do {name} = {first}, {last}"
    :numpy => "for {name} in range({last + 1}):"
    :pascal => "for {name} := {first} to {last} do"
  }
}

pub fn loop_body(stored: Layout) -> Text {
  element = subscripted(stored, axis => axis.name)
  match language_of(stored) {
    :c => "total += {element};"
    :fortran => "total = total + {element}"
    :numpy => "total += {element}"
    :pascal => "total := total + {element};"
  }
}

// A size leaves out any halo or padding.
pub fn size_name(stored: Layout) -> Text {
  stored.shape.axes().map(axis => "{stored.interior_length(axis)}").join(" × ")
}

// The sum that gives an element's position, as in "(3 − 1) × 4 + (2 − 1) = 9".
pub fn working(used: Arithmetic, element: Element) -> Text {
  stored = used.layout
  var terms = used.slowest_first().map(axis => {
    (index, stride) = (stored.index(element, axis), used.stride(axis))
    steps = if stored.first_index == 0 { "{index}" } else { "({index} − 1)" }
    if stride == 1 { steps } else { "{steps} × {stride}" }
  })

  if stored.first_position == 1 { terms.insert(0, "1") }
  "{terms.join(" + ")} = {used.position_of(element)}"
}

pub fn strides(used: Arithmetic) -> Text {
  used.layout.shape.axes().map(axis => "{used.stride(axis)} for {axis.name}").join(", ")
}
