// How a question states its conventions.
import ../rules/convention { Convention, Extents, Part }
import ../rules/layout { Order, pad_to }

pub data Fact { label: Text, value: Text, detail: Text }

pub table order_name(order: Order) -> Str {
  :row_major    => "Row-major"
  :column_major => "Column-major"
}

pub table fastest_index(order: Order) -> Str {
  :row_major    => "last"
  :column_major => "first"
}

// The elements that are next to each other in memory.
pub table run_name(order: Order) -> Str {
  :row_major    => "row"
  :column_major => "column"
}

pub fn fact(stated: Convention, extents: Extents, part: Part) -> Fact {
  match part {
    :order => Fact {
      label: "Storage order",
      value: order_name(stated.order),
      detail: "The {fastest_index(stated.order)} index changes fastest.",
    }
    :first_index => Fact {
      label: "First index",
      value: "{stated.first_index}",
      detail: if stated.packing() == :halo {
        "Each axis counts from {stated.first_index}, which is in the halo."
      } else {
        "Each axis counts from {stated.first_index}."
      },
    }
    :first_position => Fact {
      label: "First position",
      value: "{stated.first_position}",
      detail: "Memory is numbered from {stated.first_position}.",
    }
    :sizing => size_fact(extents, stated)
  }
}

fn size_fact(extents: Extents, stated: Convention) -> Fact {
  var size = "{extents.first} × {extents.second}"
  if extents.third is some(third) { size.add(" × {third}") }
  halo = "The size is the interior's, and each axis has one more element at each end."
  padding =
    "Every {run_name(stated.order)} is followed by unused positions, up to a multiple of {pad_to}."
  (unit, detail): (Text, Text) = match stated.sizing {
    :as_written => ("", "The length of i comes first.")
    :reversed => (", reversed", "The length of i comes last, as in an image's width × height.")
    :one_shorter => (" mesh points", "A holds the cells between them, so each axis is one shorter.")
    :one_longer => (" mesh cells", "A holds their corners, so each axis is one longer.")
    :with_halo => (" with a halo", "The length of i comes first. {halo}")
    :reversed_with_halo => (" with a halo, reversed", "The length of i comes last. {halo}")
    :padded => (" padded", "The length of i comes first. {padding}")
    :reversed_padded => (" padded, reversed", "The length of i comes last. {padding}")
  }

  Fact { label: "Size", value: "{size}{unit}", detail }
}
