// Choosing questions that a mix-up can't get right by luck.
import random
import ./candidates { Sizes, has_a_fair_size }
import ./convention { Convention, Extents }
import ./counting_from_one
import ./diagnosis
import ./habit { Habit }
import ./layout { Element }
import ./question { Question, Topic }
import ./slip { Arithmetic, Slip }
import ./watch_list

// No two sizes are farther apart than this.
const farthest = 14

// The sharpest of this many questions is asked. A longer list would always give the same few,
// and sooner with a halo or padding, where few questions pass the checks.
fn shortlist_size(stated: Convention) -> Int {
  if stated.packing() == :plain { 12 } else { 5 }
}

// A question that looks out for the likeliest mix-ups, and for those that this person has had.
// Its lengths are as close to `near` as that allows.
pub fn lesson(
  topic: Topic,
  seen: [Question],
  seed: Int,
  blamed: [Convention] = [],
  near: Extents? = none,
) -> Question {
  claim result.fits(topic) and catches_likely_misreadings(result)
  claim catches_every_slip(result) and names_every_slip(result)
  claim catches_forgetting(result) and names_every_single_mistake(result)
  claim exposes_each(result, blamed)
  claim result.takes_every_stride() and has_a_fair_size(result)
  claim if near is some(wanted) { is_closest(result, wanted, topic, blamed) }
  claim names_counting_from_one_if_any_does(result, near, topic, blamed)

  suspects = watch_list.conventions_to_catch(topic.stated)
  found = choose_near(near, topic, seen, seed, candidate => can_teach(candidate, suspects, blamed))
    else panic("no question suits this lesson")

  // Some arrays have no question that names counting from 1, so that comes after the other rules.
  chosen = if counting_from_one.is_misnamed_by(found) {
    choose(
      topic,
      seen,
      seed,
      candidate => {
        (near is not some(wanted)
            or candidate.extents.distance(wanted) <= found.extents.distance(wanted))
          and not counting_from_one.is_misnamed_by(candidate)
          and can_teach(candidate, suspects, blamed)
      },
      sizes: if near is none { :large_enough } else { :however_small },
    ) else found
  } else {
    found
  }

  proof the_watch_list_has_the_likely_misreadings(chosen)
  proof a_slip_that_is_named_is_wrong(chosen)
  chosen
}

fn can_teach(candidate: Question, suspects: [Convention], blamed: [Convention]) -> Bool {
  suits_lesson(candidate, suspects)
    and exposes_each(candidate, blamed)
    and tells_mix_ups_apart(candidate)
}

// Each question that could be drawn with closer lengths, however small, fails a lesson's checks.
pub spec fn is_closest(
  asked: Question,
  wanted: Extents,
  topic: Topic,
  blamed: [Convention],
) -> Bool {
  every other in candidates.on_topic(topic, :however_small) {
    other.extents.distance(wanted) >= asked.extents.distance(wanted)
      or not passes_lesson_checks(other, blamed)
  }
}

// Counting both the indices and memory from 1 gets it right, or is called just a wrong origin.
spec fn names_counting_from_one(asked: Question) -> Bool {
  answer = asked.answer_under(Convention { ..asked.stated, first_index: 1, first_position: 1 })
  answer == asked.right_answer()
    or (diagnosis.diagnose(asked, answer).blamed() is some(blamed)
      and blamed.mix_ups(asked.stated) == [:wrong_origin])
}

// It only misnames that habit if every question that passes a lesson's checks would, apart from
// those whose lengths are farther from `near`.
pub spec fn names_counting_from_one_if_any_does(
  asked: Question,
  near: Extents?,
  topic: Topic,
  blamed: [Convention],
) -> Bool {
  sizes: Sizes = if near is none { :large_enough } else { :however_small }
  names_counting_from_one(asked) or every other in candidates.on_topic(topic, sizes) {
    (near is some(wanted) and other.extents.distance(wanted) > asked.extents.distance(wanted))
      or not (passes_lesson_checks(other, blamed) and names_counting_from_one(other))
  }
}

spec fn passes_lesson_checks(asked: Question, blamed: [Convention]) -> Bool {
  suits_lesson(asked, watch_list.conventions_to_catch(asked.stated))
    and exposes_each(asked, blamed)
    and tells_mix_ups_apart(asked)
}

// If two common habits led to the same answer, one of them would be blamed for the other.
fn tells_mix_ups_apart(candidate: Question) -> Bool {
  claim if result {
    names_every_slip(candidate) and names_every_single_mistake(candidate)
  }

  candidate.request is :loops or watch_list.habits_to_name(candidate).all(theirs => {
    diagnosis.diagnose(candidate, theirs.answer_to(candidate)).blamed() is some(blamed)
      and blamed.mix_ups(candidate.stated) == theirs.mix_ups(candidate.stated)
      and blamed.forgets(candidate.stated) == theirs.forgets(candidate.stated)
  })
}

fn exposes_each(candidate: Question, blamed: [Convention]) -> Bool {
  candidate.request is :loops
    or blamed.all(theirs => theirs == candidate.stated or candidate.exposes(theirs))
}

// Nobody gets it right with just one part wrong, or by reading the indices backward, or by reading
// C as Fortran or Fortran as C, or by taking a halo's interior for a plain array from 1, however
// they number memory. Loops can only show a wrong order.
pub spec fn catches_likely_misreadings(asked: Question) -> Bool {
  stated = asked.stated
  every reading in convention.all {
    is_other_language = reading.order != stated.order
      and (reading.first_index != stated.first_index or asked.has_halo())
      and (reading.sizing == stated.sizing or reading.forgets(stated))
    is_interior_alone = asked.has_halo()
      and reading.forgets(stated)
      and reading.order == stated.order
      and reading.first_index == 1
    is_backward = reading.transposes(stated)
      and reading.first_index == stated.first_index
      and reading.first_position == stated.first_position
    is_single = reading.is_tried_for(stated) and reading.differences(stated).size == 1
    is_likely = is_other_language or is_interior_alone or is_backward or is_single
    if is_likely and (asked.request is not :loops or reading.order != stated.order) {
      asked.answer_under(reading) != asked.right_answer()
    }
  }
}

// Nobody gets an element or a slice right with the stride of an array that has no halo or padding.
pub spec fn catches_forgetting(asked: Question) -> Bool {
  if asked.stated.packing() == :plain or asked.request is :loops { return true }
  stored = asked.layout()
  (slowest, run) = match (stored.order, asked.stated.sizing.is_reversed) {
    (:row_major, false) => (layout.Axis.i, asked.extents.second)
    (:row_major, true) => (layout.Axis.i, asked.extents.first)
    (:column_major, false) => (layout.Axis.j, asked.extents.first)
    (:column_major, true) => (layout.Axis.j, asked.extents.second)
  }

  stored.stride(slowest) != run and asked.targets().any(at => stored.steps(at, slowest) != 0)
}

// In an element or a slice, each single mistake is put down to its own mix-up, and the halo or the
// padding is said to be forgotten just when it was.
pub spec fn names_every_single_mistake(asked: Question) -> Bool {
  stated = asked.stated
  asked.request is :loops or every reading in convention.all {
    if reading.is_tried_for(stated) and reading.mistakes(stated).size == 1 {
      diagnosis.diagnose(asked, asked.answer_under(reading)).blamed() is some(blamed)
        and blamed.mix_ups(stated) == stated.mix_ups(reading)
        and blamed.forgets(stated) == reading.forgets(stated)
    }
  }
}

// Nobody gets a 3D element or slice right by swapping i with j, or j with k, or by multiplying the
// slowest index by the length of j alone.
pub spec fn catches_every_slip(asked: Question) -> Bool {
  if asked.extents.third is none or asked.request is :loops { return true }
  (stored, wanted) = (asked.layout(), asked.targets())
  slowest: layout.Axis = if stored.order == :row_major { :i } else { :k }
  wanted.any(at => stored.position_of(Element { ..at, i: at.j, j: at.i }) != stored.position_of(at))
    and wanted.any(at => {
      stored.position_of(Element { ..at, j: stored.index(at, :k), k: at.j })
        != stored.position_of(at)
    })
    and wanted.any(at => {
      stored.steps(at, slowest) * stored.shape.j
        != stored.steps(at, slowest) * stored.stride(slowest)
    })
}

// In a 3D element or slice, each slip's answer is put down to its own mix-up, and to no other.
pub spec fn names_every_slip(asked: Question) -> Bool {
  asked.extents.third is none or asked.request is :loops or every made in Slip.all {
    diagnosis.diagnose(asked, Habit.slip(made).answer_to(asked)).blamed() is some(blamed)
      and blamed.mix_ups(asked.stated) == [made.mix_up]
  }
}

proof fn a_slip_that_is_named_is_wrong(asked: Question) {
  require names_every_slip(asked)
  claim catches_every_slip(asked)

  if asked.is_open_to_slips() {
    a_target_shows(asked, :forgotten_product)
    a_target_shows(asked, :i_swapped_with_j)
    a_target_shows(asked, :j_swapped_with_k)
  }
}

proof fn a_target_shows(asked: Question, made: Slip) {
  require asked.is_open_to_slips() and Habit.slip(made).answer_to(asked) != asked.right_answer()

  spec used = Arithmetic { layout: asked.layout(), slip: made }
  claim asked.targets().any(at => used.position_of(at) != asked.layout().position_of(at))
}

proof fn the_watch_list_has_the_likely_misreadings(asked: Question) {
  require suits_lesson(asked, watch_list.conventions_to_catch(asked.stated))
  claim catches_likely_misreadings(asked)
}

fn suits_lesson(candidate: Question, suspects: [Convention]) -> Bool {
  right = candidate.right_answer()
  candidate.takes_every_stride() and suspects.all(suspect => {
    candidate.answer_under(suspect) != right
      or (candidate.request is :loops and suspect.order == candidate.stated.order)
  })
}

fn choose_near(
  near: Extents?,
  topic: Topic,
  seen: [Question],
  seed: Int,
  is_suitable: pure fn(Question) -> Bool,
) -> Question? {
  claim if result is some(chosen) {
    chosen.fits(topic) and has_a_fair_size(chosen) and is_suitable(chosen)
  }

  // It passes over nothing closer, and only gives up once every size has failed.
  claim if near is some(target) {
    every other in candidates.on_topic(topic, :however_small) {
      (result is some(chosen) and chosen.extents.distance(target) <= other.extents.distance(target))
        or not is_suitable(other)
    }
  }

  claim if near is none and result is none {
    every other in candidates.on_topic(topic, :large_enough) { not is_suitable(other) }
  }

  wanted = near else return choose(topic, seen, seed, is_suitable)
  for distance in 0..=farthest {
    invariant every other in candidates.on_topic(topic, :however_small) {
      other.extents.distance(wanted) >= distance or not is_suitable(other)
    }

    found = choose(
      topic,
      seen,
      seed,
      candidate => candidate.extents.distance(wanted) == distance and is_suitable(candidate),
      sizes: :however_small,
    )
    if found is not none { return found }
  }

  none
}

pub fn choose(
  topic: Topic,
  seen: [Question],
  seed: Int,
  is_suitable: pure fn(Question) -> Bool,
  sizes: Sizes = :large_enough,
) -> Question? {
  claim if result is some(chosen) {
    chosen.fits(topic) and has_a_fair_size(chosen) and is_suitable(chosen)
  }

  // So whether it finds one doesn't depend on the seed, or on what has been seen.
  claim if result is none {
    every other in candidates.on_topic(topic, sizes) { not is_suitable(other) }
  }

  var rng = random.new(seed)
  var pool = candidates.on_topic(topic, sizes)
  var shortlist = List<Question>()
  rng.shuffle(edit pool)
  for at, candidate in pool {
    invariant every listed in shortlist {
      listed.fits(topic) and has_a_fair_size(listed) and is_suitable(listed)
    }

    invariant if shortlist.is_empty() {
      every tried in pool[..at] { not is_suitable(tried) }
    }

    if is_suitable(candidate) { shortlist.push(candidate) }
    if shortlist.size == shortlist_size(topic.stated) { break }
  }

  shortlist.max_by(candidate => (not seen.has(candidate), sharpness(candidate)))
}

// A question is sharper if the common habits lead to more different answers, and then if more of
// them stay inside the array, which makes them easier to explain.
fn sharpness(candidate: Question) -> (Int, Int) {
  mistakes = watch_list.habits_to_name(candidate)
  answers = mistakes.map(mistake => mistake.answer_to(candidate))
  distinct = Set.of(answers.filter(answer => candidate.accepts(answer))).size
  (distinct, mistakes.count(mistake => mistake.stays_inside(candidate)))
}
