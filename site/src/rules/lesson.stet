// Picking a course's or a quiz's own question, and the checks that it has to pass.
import ./candidates { has_a_fair_size }
import ./convention { Convention, Extents }
import ./counting_from_one
import ./diagnosis
import ./habit { Habit }
import ./lesson_claims {
  catches_every_slip, catches_forgetting, catches_likely_misreadings, is_closest,
  names_counting_from_one_if_any_does, names_every_single_mistake, names_every_slip,
}
import ./picker
import ./question { Question, Topic }
import ./watch_list

// A question that looks out for the likeliest mix-ups, and for those that this person has had.
// Its lengths are as close to `near` as that allows, and then it names counting from 1 if it can.
pub fn pick(
  topic: Topic,
  seen: [Question],
  seed: Int,
  blamed: [Habit] = [],
  near: Extents? = none,
) -> Question {
  claim result.fits(topic) and catches_likely_misreadings(result)
  claim catches_every_slip(result) and names_every_slip(result)
  claim catches_forgetting(result) and names_every_single_mistake(result)
  claim exposes_each(result, blamed)
  claim result.takes_every_stride() and has_a_fair_size(result)
  claim if near is some(wanted) { is_closest(result, wanted, topic, blamed) }
  claim names_counting_from_one_if_any_does(result, near, topic, blamed)

  suspects = watch_list.conventions_to_catch(topic.stated)
  chosen = picker.choose(
    topic,
    seen,
    seed,
    is_suitable: candidate => passes_every_check(candidate, suspects, blamed),
    is_preferred: candidate => not counting_from_one.is_misnamed_by(candidate),
    near: near,
  ) else panic("no question suits this lesson")

  proof lesson_claims.the_watch_list_has_the_likely_misreadings(chosen)
  proof lesson_claims.a_slip_that_is_named_is_wrong(chosen)
  chosen
}

fn passes_every_check(candidate: Question, suspects: [Convention], blamed: [Habit]) -> Bool {
  candidate.takes_every_stride()
    and marks_each_wrong(candidate, suspects)
    and exposes_each(candidate, blamed)
    and tells_mix_ups_apart(candidate)
}

// Loops can only show a wrong order.
pub fn marks_each_wrong(candidate: Question, suspects: [Convention]) -> Bool {
  right = candidate.right_answer()
  suspects.all(suspect => {
    candidate.answer_under(suspect) != right
      or (candidate.request is :loops and suspect.order == candidate.stated.order)
  })
}

// No part of a convention that has been blamed gets an element or a slice right, unless it's the
// stated one. A slip keeps the stated one, and is on the watch list anyway.
pub fn exposes_each(candidate: Question, blamed: [Habit]) -> Bool {
  candidate.request is :loops or blamed.all(theirs => {
    reading = theirs.reading_of(candidate.stated)
    reading == candidate.stated or candidate.exposes(reading)
  })
}

// If two habits led to the same answer, one of them would be blamed for the other.
pub fn tells_mix_ups_apart(candidate: Question) -> Bool {
  claim if result {
    names_every_slip(candidate) and names_every_single_mistake(candidate)
  }

  candidate.request is :loops or watch_list.habits_to_name(candidate).all(theirs => {
    diagnosis.diagnose(candidate, theirs.answer_to(candidate)).blamed() is some(blamed)
      and blamed.mix_ups(candidate.stated) == theirs.mix_ups(candidate.stated)
      and blamed.forgets(candidate.stated) == theirs.forgets(candidate.stated)
  })
}
