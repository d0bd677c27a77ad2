// Picking a follow-up's question, which the suspected habit can't get right by luck.
import ./candidates { has_a_fair_size }
import ./habit { Habit }
import ./picker
import ./question { Question, Topic }

// A question that tells the stated convention from the suspected habit. Some topics can't, as
// loops say nothing about origins, and then it asks for an element.
pub fn pick(topic: Topic, suspected: Habit, seen: [Question], seed: Int) -> Question {
  require suspected != :convention(topic.stated)
  claim result.stated == topic.stated and result.is_well_posed() and suspected.is_exposed_by(result)
  claim result.kind() == topic.kind
    or (result.kind() == :locate and not can_be_asked(topic, suspected))
  claim gives_nothing_away(result, suspected)
  claim result.takes_every_stride() and has_a_fair_size(result)

  for tried in [
    topic,
    Topic { ..topic, kind: :locate },
    Topic { ..topic, kind: :locate, dimensions: 2 },
  ] {
    found = picker.choose(
      tried,
      seen,
      seed,
      is_suitable: candidate => can_catch(candidate, suspected),
      is_preferred: _ => true,
    )
    if found is some(chosen) { return chosen }
  }

  panic("no question exposes this habit")
}

fn can_catch(candidate: Question, suspected: Habit) -> Bool {
  candidate.takes_every_stride()
    and suspected.stays_inside(candidate)
    and candidate.accepts(suspected.answer_to(candidate))
    and has_room_for_their_whole_answer(candidate, suspected)
    and suspected.is_exposed_by(candidate)
}

// Someone who has a halo in mind could take a colon for the interior or for the whole axis.
fn has_room_for_their_whole_answer(candidate: Question, suspected: Habit) -> Bool {
  restated = suspected.restate(candidate)
  if candidate.request is :slice(_, _) {
    if candidate.has_halo() { return true }
    if restated.has_halo() { return false }
  }

  candidate.accepts(restated.right_answer())
}

// Whether some question on a topic passes a follow-up's checks.
pub spec fn can_be_asked(topic: Topic, suspected: Habit) -> Bool {
  any candidate in candidates.on_topic(topic, :large_enough) { can_catch(candidate, suspected) }
}

// Someone who has the mix-up finds all that's asked for inside the array that they imagine, and can
// give the whole answer that's right for that array. Otherwise the page would tell them of their
// mistake before they had made it.
pub spec fn gives_nothing_away(asked: Question, suspected: Habit) -> Bool {
  asked.accepts(suspected.answer_to(asked)) and match suspected {
    :convention(reading) => {
      // A range in words is the same for everybody, but a colon depends on the array.
      can_give_it_all = (asked.request is :slice(_, _) and asked.has_halo())
        or ((asked.request is not :slice(_, _) or reading.packing() != :halo)
          and asked.accepts(Question { ..asked, stated: reading }.right_answer()))
      can_give_it_all and every element in asked.targets_under(reading) {
        reading.layout(asked.extents).has(element)
      }
    }
    :slip(made) => {
      stored = asked.layout()
      keeps_its_length = asked.request is not :slice(_, along)
        or stored.shape.length(made.place_of(along)) == stored.shape.length(along)
      keeps_its_length and every element in asked.targets() { stored.has(made.misread(element)) }
    }
  }
}
