// Where things go in the picture of an array. There's a sheet for each k, on which i runs down and
// j runs across. Each sheet is to the right of the last, and higher.
import ../rules/layout { Element, Layout, Shape }

pub const pitch = 48
pub const margin = 58
const sheet_gap = 28
const sheet_rise = 32

pub data Point { x: Int, y: Int }

pub fn picture_size(shape: Shape) -> Point {
  sheets = shape.length(:k)
  caption_height = if shape.k is none { 8 } else { 34 }
  Point {
    x: margin + sheets * (shape.j * pitch + sheet_gap),
    y: margin + shape.i * pitch + (sheets - 1) * sheet_rise + caption_height,
  }
}

// The top left corner of a sheet. Sheets are counted from 0.
pub fn corner(shape: Shape, sheet: Int) -> Point {
  Point {
    x: margin + sheet * (shape.j * pitch + sheet_gap),
    y: margin + (shape.length(:k) - 1 - sheet) * sheet_rise,
  }
}

// How far the middle of a row or a column is from its sheet's edge.
pub fn middle(steps: Int) -> Int { steps * pitch + pitch / 2 }

pub fn center(stored: Layout, element: Element) -> Point {
  sheet = corner(stored.shape, stored.steps(element, :k))
  Point {
    x: sheet.x + middle(stored.steps(element, :j)),
    y: sheet.y + middle(stored.steps(element, :i)),
  }
}

pub fn are_neighbors(a: Point, b: Point) -> Bool { (a.x - b.x).abs() + (a.y - b.y).abs() == pitch }
