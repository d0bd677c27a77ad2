// Counting both the indices and memory from 1. It's a common habit that takes two mistakes, and on
// some arrays every question would put it down to something else. So a plain C element has to call
// it a wrong origin, and any other lesson only does if it can.
import ./convention { Convention }
import ./diagnosis
import ./question { Question }

fn reading_of(stated: Convention) -> Convention {
  Convention { ..stated, first_index: 1, first_position: 1 }
}

// The habit's convention if this question has to name it, and otherwise nothing.
pub fn if_required_of(candidate: Question) -> List<Convention> {
  is_required = candidate.request is :locate(_) and candidate.stated == convention.c
  if is_required { [reading_of(candidate.stated)] } else { [] }
}

// A slice that the habit gets right, such as a column of a C array, doesn't misname it.
pub fn is_misnamed_by(candidate: Question) -> Bool {
  verdict = diagnosis.diagnose(candidate, candidate.answer_under(reading_of(candidate.stated)))
  verdict is not :right and verdict.blamed()?.mix_ups(candidate.stated) != [:wrong_origin]
}
