// Ways for a test to play a drill with no page.
import json
import ../fixtures { Saved }
import ./convention { Convention }
import ./diagnosis
import ./drill { Drill }
import ./habit { Habit }
import ./question { Answer, Question }

pub fn starting_on(asked: Question) -> Drill {
  json.decode<Drill>(json.encode(Saved { question: asked }))
}

// Answers in a convention, and goes on to the next question.
pub fn answer_as(edit run: Drill, reading: Convention) {
  run.submit(run.question.answer_under(reading))
  expect run.phase == :answered
  run.advance(run.attempts.size)
}

pub fn answer_rightly(edit run: Drill, times: Int) {
  for _ in 0..times { answer_as(edit run, run.question.stated) }
}

// Answers with a habit that has to be blamed, and goes on.
pub fn answer_with(edit run: Drill, theirs: Habit) {
  run.submit(theirs.answer_to(run.question))
  expect run.reviewed()?.verdict.blamed() == theirs
  run.advance(1)
}

// The reversed loops, or each run of positions that can be clicked and isn't right.
pub fn wrong_answers(asked: Question) -> List<Answer> {
  if asked.right_answer() is :loops(axes) { return [:loops(axes.reversed())] }
  asked.layout()
    .positions()
    .map(start => Answer.positions(List.filled_by(asked.targets().size, step => start + step)))
    .filter(answer => asked.accepts(answer) and answer != asked.right_answer())
}

pub fn guess(asked: Question) -> Answer {
  wrong_answers(asked).first_where(answer => diagnosis.diagnose(asked, answer) is :unexplained)
    else panic("every wrong answer has an explanation")
}

// One of these conventions, which differs from one seed or step to the next.
pub fn scattered(among: [Convention], seed: Int, step: Int) -> Habit {
  :convention(among[(seed * 7 + step * 5) % among.size])
}

// One step of a long drill. The answer is right if the habit's own can't be clicked.
pub fn stumble(edit run: Drill, theirs: Habit, step: Int, skip_every: Int? = none) {
  run.submit(theirs.answer_to(run.question))
  run.submit(run.question.right_answer())
  if skip_every is some(period) and (step + 1) % period == 0 { run.skip_follow_up(step) }
  run.advance(step)
}

pub fn questions_asked(run: Drill) -> List<Question> {
  run.attempts.map(attempt => attempt.question)
}

pub fn conventions_stated(run: Drill) -> List<Convention> {
  questions_asked(run).map(asked => asked.stated)
}
