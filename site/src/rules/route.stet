// The walk through memory that's behind an answer, as the positions that it lands on.
import ./arithmetic { Arithmetic }
import ./drill { Attempt }
import ./habit { Habit }
import ./layout { Axis, Element, Layout }
import ./question { Question }

// From the start of memory, this takes a stride for each step along each axis, longest first.
pub fn to_element(used: Arithmetic, element: Element) -> List<Int> {
  stored = used.layout
  var stops: List<Int> = [stored.first_position], position: Int = stored.first_position
  for axis in used.slowest_first() {
    steps = stored.steps(element, axis)
    for _ in 0..steps.abs() {
      position += if steps < 0 { -used.stride(axis) } else { used.stride(axis) }
      stops.push(position)
    }
  }

  stops
}

pub fn of_loops(stored: Layout, loops: [Axis]) -> List<Int> {
  stored.visits(loops).map(element => stored.position_of(element))
}

// A step is a jump unless it lands on the next of the positions that are read. So passing over a
// halo or padding isn't one.
pub fn jumps(reads: [Int]) -> Int {
  var count = 0
  for at in 1..reads.size {
    (from, to) = (reads[at - 1], reads[at])
    if to < from or reads.any(other => from < other < to) { count += 1 }
  }

  count
}

pub fn under(asked: Question, followed: Habit) -> List<Int> {
  used = followed.arithmetic(asked)
  match asked.request {
    :locate(element) => to_element(used, element)
    :slice(_, _) => followed.answer_to(asked).picked()
    :loops => of_loops(asked.layout(), used.slowest_first())
  }
}

// This is empty for a right answer.
pub fn mistaken(attempt: Attempt) -> List<Int> {
  match (attempt.verdict, attempt.answer) {
    (:right, _) => []
    (:explained(theirs), _) => under(attempt.question, theirs)
    (:unexplained, :positions(picked)) => picked
    (:unexplained, :loops(loops)) => of_loops(attempt.question.layout(), loops)
  }
}

test "a walk ends at its element's position" (used: Arithmetic, element: Element) {
  if (element.k is none) != (used.layout.shape.k is none) { return }
  expect to_element(used, element).last() == used.position_of(element)
}
