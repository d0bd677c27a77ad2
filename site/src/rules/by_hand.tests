// The answers that slips lead to, worked out as a person would, with none of the rules' strides.
import ./convention { MixUp }
import ./question { Answer, Question }

// Each element that's asked for, with its indices counted from 0.
fn wanted(asked: Question) -> List<(Int, Int, Int)> {
  first = asked.stated.first_index
  asked.targets().map(at => (at.i - first, at.j - first, (at.k else panic("it's 2D")) - first))
}

fn lengths(asked: Question) -> (Int, Int, Int) {
  shape = asked.layout().shape
  (shape.i, shape.j, shape.k else panic("it's 2D"))
}

pub fn forgetting_the_product(asked: Question) -> Answer {
  (nx, ny, nz) = lengths(asked)
  :positions(
    wanted(asked).map(
      ((i, j, k)) => asked.stated.first_position + match asked.stated.order {
        :row_major => i * ny + j * nz + k
        :column_major => i + j * nx + k * ny
      }
    )
  )
}

pub fn swapping_i_and_j(asked: Question) -> Answer {
  :positions(wanted(asked).map(((i, j, k)) => position(asked, j, i, k)))
}

pub fn swapping_j_and_k(asked: Question) -> Answer {
  :positions(wanted(asked).map(((i, j, k)) => position(asked, i, k, j)))
}

fn position(asked: Question, i: Int, j: Int, k: Int) -> Int {
  (nx, ny, nz) = lengths(asked)
  asked.stated.first_position + match asked.stated.order {
    :row_major => (i * ny + j) * nz + k
    :column_major => i + nx * (j + ny * k)
  }
}

// Each slip's answer, and what it's called.
pub fn named_slips(asked: Question) -> List<(Answer, MixUp)> {
  [
    (forgetting_the_product(asked), :miscounted_strides),
    (swapping_i_and_j(asked), :swapped_axes),
    (swapping_j_and_k(asked), :swapped_axes),
  ]
}
