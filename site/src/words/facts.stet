// How a question states its conventions.
import ../rules/convention { Convention, Extents, Part, Sizing }
import ../rules/layout { Order }

pub data Fact { label: Text, value: Text, detail: Text }

pub table order_name(order: Order) -> Str {
  :row_major    => "Row-major"
  :column_major => "Column-major"
}

pub table fastest_index(order: Order) -> Str {
  :row_major    => "last"
  :column_major => "first"
}

pub fn fact(stated: Convention, extents: Extents, part: Part) -> Fact {
  match part {
    :order => Fact {
      label: "Storage order",
      value: order_name(stated.order),
      detail: "The {fastest_index(stated.order)} index changes fastest.",
    }
    :first_index => Fact {
      label: "First index",
      value: "{stated.first_index}",
      detail: "Each axis counts from {stated.first_index}.",
    }
    :first_position => Fact {
      label: "First position",
      value: "{stated.first_position}",
      detail: "Memory is numbered from {stated.first_position}.",
    }
    :sizing => size_fact(extents, stated.sizing)
  }
}

fn size_fact(extents: Extents, sizing: Sizing) -> Fact {
  var size = "{extents.first} × {extents.second}"
  if extents.third is some(third) { size.add(" × {third}") }
  (unit, detail) = match sizing {
    :as_written => ("", "The length of i comes first.")
    :reversed => (", reversed", "The length of i comes last, as in an image's width × height.")
    :one_shorter => (" mesh points", "A holds the cells between them, so each axis is one shorter.")
    :one_longer => (" mesh cells", "A holds their corners, so each axis is one longer.")
  }

  Fact { label: "Size", value: "{size}{unit}", detail }
}
