// Finding the convention under which a wrong answer would have been right.
import ./convention { Convention }
import ./question { Answer, Question }

pub type Verdict = right | right_under(Convention) | unexplained

// In so small an array, enough mistakes at once would explain any guess. So the drill only believes
// in two at a time, or in another language's order and origins.
pub fn is_believable(reading: Convention, stated: Convention) -> Bool {
  reading.sizing == stated.sizing or reading.mistakes(stated).size <= 2
}

// The believable conventions that lead to this answer.
pub fn explanations(asked: Question, answer: Answer) -> List<Convention> {
  convention.all.filter(reading => {
    is_believable(reading, asked.stated) and asked.answer_under(reading) == answer
  })
}

// A convention that's already suspected is the best explanation. After that it's the one with the
// fewest mistakes, and then one under which the question stays inside the array. Loops and square
// arrays can't tell a transpose from the other order, which is the simpler one to follow up.
pub fn diagnose(asked: Question, answer: Answer, suspected: Convention? = none) -> Verdict {
  claim (result is :right) == (answer == asked.right_answer())
  claim if result is :right_under(reading) {
    reading != asked.stated and asked.answer_under(reading) == answer
  }

  // A guess is never blamed. The suspected convention is, if it fits, and otherwise none that fits
  // has fewer mistakes.
  claim if result is :right_under(blamed) {
    is_believable(blamed, asked.stated) and every other in convention.all {
      if is_believable(other, asked.stated)
          and asked.answer_under(other) == answer
          and suspected != blamed {
        suspected != other
          and blamed.mistakes(asked.stated).size <= other.mistakes(asked.stated).size
      }
    }
  }

  claim if result is :unexplained {
    every reading in convention.all {
      asked.answer_under(reading) != answer or not is_believable(reading, asked.stated)
    }
  }

  if answer == asked.right_answer() { return :right }
  likeliest = explanations(asked, answer).min_by(
    reading => (
      suspected != reading,
      reading.mistakes(asked.stated).size,
      not asked.makes_sense_under(reading),
      reading.transposes(asked.stated),
    )
  )

  :right_under(likeliest else return :unexplained)
}

// The other explanations that need no more mistakes than the chosen one.
pub fn runners_up(asked: Question, answer: Answer, chosen: Convention) -> List<Convention> {
  claim every other in result { other != chosen and asked.answer_under(other) == answer }
  claim every other in convention.all {
    if other != chosen
        and asked.answer_under(other) == answer
        and is_believable(other, asked.stated) {
      result.has(other) == (other.mistakes(asked.stated).size <= chosen.mistakes(asked.stated).size)
    }
  }

  mistakes = chosen.mistakes(asked.stated).size
  explanations(asked, answer).filter(reading => {
    reading != chosen and reading.mistakes(asked.stated).size <= mistakes
  })
}

pub proof fn only_three_mistakes_are_too_many(reading: Convention, stated: Convention) {
  spec others = [
    reading.order != stated.order,
    reading.first_index != stated.first_index,
    reading.first_position != stated.first_position,
  ]
  spec most_others = if reading.transposes(stated) { 2 } else { 1 }
  claim is_believable(reading, stated)
    == (reading.sizing == stated.sizing or others.count(it => it) <= most_others)
}
