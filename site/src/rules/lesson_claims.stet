// What's claimed of a lesson. These are worded apart from the checks in lesson.stet and the lists
// in watch_list.stet, however alike they look, so that one mistake can't change both.
import ./arithmetic { Arithmetic }
import ./candidates { Sizes }
import ./convention { Convention, Extents }
import ./diagnosis
import ./habit { Habit }
import ./layout { Axis, Element }
import ./lesson
import ./question { Question, Topic }
import ./slip { Slip }
import ./watch_list

// Nobody gets it right with just one part wrong, or by reading the indices backward, or by reading
// C as Fortran or Fortran as C, or by taking a halo's interior for a plain array from 1, however
// they number memory. Loops can only show a wrong order.
pub spec fn catches_likely_misreadings(asked: Question) -> Bool {
  stated = asked.stated
  every reading in convention.all {
    is_other_language = reading.order != stated.order
      and (reading.first_index != stated.first_index or asked.has_halo())
      and (reading.sizing == stated.sizing or reading.forgets(stated))
    is_interior_alone = asked.has_halo()
      and reading.forgets(stated)
      and reading.order == stated.order
      and reading.first_index == 1
    is_backward = reading.transposes(stated)
      and reading.first_index == stated.first_index
      and reading.first_position == stated.first_position
    is_single = reading.is_tried_for(stated) and reading.differences(stated).size == 1
    is_likely = is_other_language or is_interior_alone or is_backward or is_single
    if is_likely and (asked.request is not :loops or reading.order != stated.order) {
      asked.answer_under(reading) != asked.right_answer()
    }
  }
}

// Nobody gets an element or a slice right with the stride of an array that has no halo or padding.
pub spec fn catches_forgetting(asked: Question) -> Bool {
  if asked.stated.packing() == :plain or asked.request is :loops { return true }
  stored = asked.layout()
  (slowest, run) = match (stored.order, asked.stated.sizing.is_reversed) {
    (:row_major, false) => (Axis.i, asked.extents.second)
    (:row_major, true) => (Axis.i, asked.extents.first)
    (:column_major, false) => (Axis.j, asked.extents.first)
    (:column_major, true) => (Axis.j, asked.extents.second)
  }

  stored.stride(slowest) != run and asked.targets().any(at => stored.steps(at, slowest) != 0)
}

// Nobody gets a 3D element or slice right by swapping i with j, or j with k, or by multiplying the
// slowest index by the length of j alone.
pub spec fn catches_every_slip(asked: Question) -> Bool {
  if asked.extents.third is none or asked.request is :loops { return true }
  (stored, wanted) = (asked.layout(), asked.targets())
  slowest: Axis = if stored.order == :row_major { :i } else { :k }
  wanted.any(at => stored.position_of(Element { ..at, i: at.j, j: at.i }) != stored.position_of(at))
    and wanted.any(at => {
      stored.position_of(Element { ..at, j: stored.index(at, :k), k: at.j })
        != stored.position_of(at)
    })
    and wanted.any(at => {
      stored.steps(at, slowest) * stored.shape.j
        != stored.steps(at, slowest) * stored.stride(slowest)
    })
}

// In an element or a slice, each single mistake is put down to its own mix-up, and the halo or the
// padding is said to be forgotten just when it was.
pub spec fn names_every_single_mistake(asked: Question) -> Bool {
  stated = asked.stated
  asked.request is :loops or every reading in convention.all {
    if reading.is_tried_for(stated) and reading.mistakes(stated).size == 1 {
      diagnosis.diagnose(asked, asked.answer_under(reading)).blamed() is some(blamed)
        and blamed.mix_ups(stated) == stated.mix_ups(reading)
        and blamed.forgets(stated) == reading.forgets(stated)
    }
  }
}

// In a 3D element or slice, each slip's answer is put down to its own mix-up, and to no other.
pub spec fn names_every_slip(asked: Question) -> Bool {
  asked.extents.third is none or asked.request is :loops or every made in Slip.all {
    diagnosis.diagnose(asked, Habit.slip(made).answer_to(asked)).blamed() is some(blamed)
      and blamed.mix_ups(asked.stated) == [made.mix_up]
  }
}

// Each question that could be drawn with closer lengths, however small, fails a lesson's checks.
pub spec fn is_closest(asked: Question, wanted: Extents, topic: Topic, blamed: [Habit]) -> Bool {
  every other in candidates.on_topic(topic, :however_small) {
    other.extents.distance(wanted) >= asked.extents.distance(wanted)
      or not passes_lesson_checks(other, blamed)
  }
}

// It only misnames that habit if every question that passes a lesson's checks would, apart from
// those whose lengths are farther from `near`.
pub spec fn names_counting_from_one_if_any_does(
  asked: Question,
  near: Extents?,
  topic: Topic,
  blamed: [Habit],
) -> Bool {
  sizes: Sizes = if near is none { :large_enough } else { :however_small }
  names_counting_from_one(asked) or every other in candidates.on_topic(topic, sizes) {
    (near is some(wanted) and other.extents.distance(wanted) > asked.extents.distance(wanted))
      or not (passes_lesson_checks(other, blamed) and names_counting_from_one(other))
  }
}

// Counting both the indices and memory from 1 gets it right, or is called just a wrong origin.
spec fn names_counting_from_one(asked: Question) -> Bool {
  answer = asked.answer_under(Convention { ..asked.stated, first_index: 1, first_position: 1 })
  answer == asked.right_answer()
    or (diagnosis.diagnose(asked, answer).blamed() is some(blamed)
      and blamed.mix_ups(asked.stated) == [:wrong_origin])
}

// This lists a lesson's checks again, so that a stricter search would fail its proof.
spec fn passes_lesson_checks(asked: Question, blamed: [Habit]) -> Bool {
  asked.takes_every_stride()
    and lesson.marks_each_wrong(asked, watch_list.conventions_to_catch(asked.stated))
    and lesson.exposes_each(asked, blamed)
    and lesson.tells_mix_ups_apart(asked)
}

pub proof fn the_watch_list_has_the_likely_misreadings(asked: Question) {
  require lesson.marks_each_wrong(asked, watch_list.conventions_to_catch(asked.stated))
  claim catches_likely_misreadings(asked)
}

pub proof fn a_slip_that_is_named_is_wrong(asked: Question) {
  require names_every_slip(asked)
  claim catches_every_slip(asked)

  if asked.is_open_to_slips() {
    a_target_shows(asked, :forgotten_product)
    a_target_shows(asked, :i_swapped_with_j)
    a_target_shows(asked, :j_swapped_with_k)
  }
}

proof fn a_target_shows(asked: Question, made: Slip) {
  require asked.is_open_to_slips() and Habit.slip(made).answer_to(asked) != asked.right_answer()

  spec used = Arithmetic { layout: asked.layout(), slip: made }
  claim asked.targets().any(at => used.position_of(at) != asked.layout().position_of(at))
}
