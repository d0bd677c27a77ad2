// The habits that a question looks out for in anyone, before they've been blamed for any.
import ./convention { Convention }
import ./counting_from_one
import ./habit { Habit }
import ./question { Question }

// A lesson has to mark all of these wrong.
pub fn conventions_to_catch(stated: Convention) -> List<Convention> {
  single_mistakes(stated) + other_language(stated) + interior_alone(stated)
}

// A lesson has to call each of these by its own name, and any question is sharper if it keeps their
// answers apart.
pub fn habits_to_name(candidate: Question) -> List<Habit> {
  claim every reading in single_mistakes(candidate.stated) { result.has(:convention(reading)) }

  readings = single_mistakes(candidate.stated)
    + other_language_alone(candidate.stated)
    + counting_from_one.if_required_of(candidate)
  conventions = readings.map(reading => Habit.convention(reading))
  if candidate.is_open_to_slips() { conventions + habit.slips } else { conventions }
}

pub fn single_mistakes(stated: Convention) -> List<Convention> {
  claim every other in convention.all {
    if other.is_tried_for(stated) and other.mistakes(stated).size == 1 { result.has(other) }
  }

  convention.all.filter(other => other.is_tried_for(stated) and other.mistakes(stated).size == 1)
}

// C and Fortran differ in order and first index, though with a halo Fortran may count from 0 too.
// Neither says how memory is numbered, or that an array has a halo or padding.
pub fn other_language(stated: Convention) -> List<Convention> {
  convention.all.filter(other => {
    other.order != stated.order
      and (other.first_index != stated.first_index or stated.packing() == :halo)
      and (other.sizing == stated.sizing or other.forgets(stated))
  })
}

// The other language with no further mistake. Both languages count a halo from 0, so there it's
// already among the single mistakes.
fn other_language_alone(stated: Convention) -> List<Convention> {
  if stated.packing() == :halo { return [] }
  other_language(stated).filter(other => {
    other.agrees_on(stated, :first_position) and other.agrees_on(stated, :sizing)
  })
}

// Taking a halo's interior for a plain array from 1.
fn interior_alone(stated: Convention) -> List<Convention> {
  if stated.packing() != :halo { return [] }
  convention.all.filter(other => {
    other.forgets(stated) and other.order == stated.order and other.first_index == 1
  })
}
