// Finding the convention under which a wrong answer would have been right, or the slip behind it.
import ./convention { Convention, Sizing }
import ./habit { Habit }
import ./question { Answer, Question }
import ./saved_form { SavedVerdict }

pub type Verdict = right | explained(Habit) | unexplained

pub Verdict is StandIn {
  is_lossless = true

  fn stand_in(self) -> SavedVerdict { saved_form.of_verdict(self) }
  fn from_stand_in(take saved: SavedVerdict) -> Verdict? { saved.opened() }
}

pub fn Verdict.blamed(self) -> Habit? {
  if self is :explained(theirs) { theirs } else { none }
}

// In so small an array, enough mistakes at once would explain any guess. So the drill only believes
// in two at a time, or in another language's order and origins.
pub fn is_believable(theirs: Habit, stated: Convention) -> Bool {
  (theirs is :convention(reading) and reading.sizing == stated.sizing)
    or theirs.mistake_count(stated) <= 2
}

// Whether a habit may be blamed, if it fits. The one that's being followed up is always tried.
fn is_candidate(theirs: Habit, stated: Convention, suspected: Habit? = none) -> Bool {
  (theirs is not :convention(reading) or reading.is_tried_for(stated) or suspected == theirs)
    and is_believable(theirs, stated)
}

// The candidates that lead to this answer.
pub fn explanations(asked: Question, answer: Answer, suspected: Habit? = none) -> List<Habit> {
  habit.all.filter(theirs => {
    is_candidate(theirs, asked.stated, suspected) and theirs.answer_to(asked) == answer
  })
}

// A habit that's already suspected is the best explanation. After that it's the one with the fewest
// mistakes.
pub fn diagnose(asked: Question, answer: Answer, suspected: Habit? = none) -> Verdict {
  claim (result is :right) == (answer == asked.right_answer())
  claim if result is :explained(:convention(reading)) {
    reading != asked.stated
      and asked.answer_under(reading) == answer
      and result.blamed() == Habit.convention(reading)
  }

  claim if result is :explained(:slip(made)) {
    asked.extents.third is not none
      and asked.request is not :loops
      and Habit.slip(made).answer_to(asked) == answer
      and result.blamed() == Habit.slip(made)
  }

  // A guess is never blamed. The suspected habit is, if it fits, and otherwise none that fits has
  // fewer mistakes.
  claim if result.blamed() is some(blamed) {
    is_candidate(blamed, asked.stated, suspected) and every other in habit.all {
      if is_candidate(other, asked.stated, suspected)
          and other.answer_to(asked) == answer
          and suspected != blamed {
        suspected != other
          and blamed.mistake_count(asked.stated) <= other.mistake_count(asked.stated)
      }
    }
  }

  // At a tie, a convention comes first, and then the slips in their order.
  claim if result is :explained(:slip(made)) and suspected != Habit.slip(made) {
    every other in habit.all {
      if is_candidate(other, asked.stated, suspected)
          and other.answer_to(asked) == answer
          and other.mistake_count(asked.stated) == 1 {
        other is :slip(later) and Int(made) <= Int(later)
      }
    }
  }

  claim if result is :unexplained {
    every theirs in habit.all {
      theirs.answer_to(asked) != answer or not is_candidate(theirs, asked.stated, suspected)
    }
  }

  if answer == asked.right_answer() { return :right }
  likeliest = explanations(asked, answer, suspected).min_by(
    theirs => (suspected != theirs, theirs.mistake_count(asked.stated), tie_break(asked, theirs))
  )

  if likeliest is some(theirs) { :explained(theirs) } else { :unexplained }
}

// Conventions come before slips, and first those under which the question stays inside the array.
// Loops and square arrays can't tell a transpose from the other order, which is the simpler one to
// follow up.
fn tie_break(asked: Question, theirs: Habit) -> (Int, Bool, Bool) {
  match theirs {
    :convention(reading) =>
      (0, not asked.makes_sense_under(reading), reading.transposes(asked.stated))
    :slip(made) => (1 + Int(made), false, false)
  }
}

// The other explanations that need no more mistakes than the chosen one. A slip goes ahead of the
// conventions that need more than it does.
pub fn runners_up(asked: Question, answer: Answer, chosen: Habit) -> List<Habit> {
  claim every other in result { other != chosen and other.answer_to(asked) == answer }
  claim every other in habit.all {
    if other != chosen and other.answer_to(asked) == answer and is_candidate(other, asked.stated) {
      result.has(other) == (other.mistake_count(asked.stated) <= chosen.mistake_count(asked.stated))
    }
  }

  mistakes = chosen.mistake_count(asked.stated)
  others = explanations(asked, answer).filter(other => {
    other != chosen and other.mistake_count(asked.stated) <= mistakes
  })

  if not others.any(other => other is :slip(_)) { return others }
  others.sorted_by(other => other.mistake_count(asked.stated))
}

// Besides the slips, it tries the plain conventions, those with the question's own halo or padding,
// and the one that's being followed up.
pub proof fn what_is_tried(theirs: Habit, stated: Convention, suspected: Habit?) {
  spec halos = [Sizing.with_halo, :reversed_with_halo]
  spec pads = [Sizing.padded, :reversed_padded]
  spec is_foreign = theirs is :convention(reading)
    and ((halos.has(reading.sizing) and not halos.has(stated.sizing))
      or (pads.has(reading.sizing) and not pads.has(stated.sizing)))
  claim is_candidate(theirs, stated, suspected)
    == (is_believable(theirs, stated) and (suspected == theirs or not is_foreign))
}

pub proof fn only_three_mistakes_are_too_many(reading: Convention, stated: Convention) {
  spec others = [
    reading.order != stated.order,
    reading.first_index != stated.first_index,
    reading.first_position != stated.first_position,
  ]
  spec most_others = if reading.transposes(stated) { 2 } else { 1 }
  claim is_believable(:convention(reading), stated)
    == (reading.sizing == stated.sizing or others.count(it => it) <= most_others)
}
