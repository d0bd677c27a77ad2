// One person's way through a course, with a follow-up after each mix-up.
import json { Json }
import ./convention { Convention }
import ./course { Course, OwnArray }
import ./diagnosis { Verdict }
import ./diagnostic
import ./follow_up { FollowUp }
import ./habit { Habit }
import ./lesson
import ./lesson_claims
import ./question { Answer, Question, Topic }

pub type Phase = asking | answered | finished
pub data Attempt { question: Question, answer: Answer, verdict: Verdict, is_lesson: Bool }

// Whether it stays inside its array, is called right just if it is, and blames no habit falsely.
fn Attempt.is_sound(self) -> Bool {
  @question.is_well_posed() and @question.accepts(@answer) and match @verdict {
    :right => @answer == @question.right_answer()
    :explained(theirs) =>
      @answer != @question.right_answer() and @answer == theirs.answer_to(@question)
    :unexplained => @answer != @question.right_answer()
  }
}

pub type Drill {
  pub readonly course: Course,
  pub readonly question: Question,
  pub readonly phase: Phase = :asking,
  pub readonly attempts: List<Attempt> = [],
  pub readonly follow_up: FollowUp? = none,
  // A mix-up that's found during a follow-up waits until that one is over.
  pub readonly waiting: List<FollowUp> = [],
  pub readonly closed: List<FollowUp> = [],
}
  // These are also checked as a saved drill is loaded.
  claim @question.is_well_posed()
  claim every attempt in @attempts { attempt.is_sound() }
  // A follow-up's question is in the convention whose turn it is, and exposes its rival.
  claim if @follow_up is some(current) {
    @question.stated == current.stating() and current.rival().is_exposed_by(@question)
  }
  // A slip's follow-up keeps one convention, and only asks what the slip gets wrong.
  claim if @follow_up is some(current) and current.subject is :slip(made) {
    @question.stated == current.missed.stated
      and @question.extents.third is not none
      and @question.request is not :loops
      and Habit.slip(made).answer_to(@question) != @question.right_answer()
  }
  claim if @follow_up is some(current) { is_earned(current, @attempts, @phase) }
  claim every next in @waiting { next.turn == 0 and next.streak == 0 }
  // The feedback is about the question that's on the screen.
  claim if @phase == :answered { @attempts.last()?.question == @question }
  // A quiz's lessons, answered or not, are laid out as the array that it began with.
  claim if @course is :quiz(array) {
    (@phase == :finished or @follow_up is not none or is_laid_out_as(@question, array))
      and every attempt in @attempts {
        not attempt.is_lesson or is_laid_out_as(attempt.question, array)
      }
  }

pub Drill is Json

fn is_laid_out_as(asked: Question, array: OwnArray) -> Bool {
  asked.stated == array.stated and (asked.extents.third is none) == (array.extents.third is none)
}

// Whether a streak stands for the latest answers, which were all right, all given in this
// follow-up, and each in the convention whose turn it was.
fn is_earned(current: FollowUp, attempts: [Attempt], phase: Phase) -> Bool {
  turns_answered = if phase == :answered { current.turn + 1 } else { current.turn }
  current.streak <= min(turns_answered, attempts.size) and every back in 1..=current.streak {
    attempt = attempts[attempts.size - back]
    attempt.verdict is :right
      and attempt.question.stated == current.stating_on(turns_answered - back)
  }
}

pub fn Drill.new(course: Course, seed: Int) -> Drill {
  claim result.course == course and result.attempts.is_empty() and result.is_on_next_lesson()

  Drill { course, question: lesson.pick(course.lessons()[0], [], seed, near: course.lengths()) }
}

// The attempt whose feedback is being read.
pub fn Drill.reviewed(self) -> Attempt? {
  if @phase == :answered { @attempts.last() } else { none }
}

pub fn Drill.lessons_answered(self) -> List<Attempt> {
  @attempts.filter(attempt => attempt.is_lesson)
}

// Whether it's on a quiz's lesson that couldn't keep the array's own lengths.
pub fn Drill.has_changed_lengths(self) -> Bool {
  @follow_up is none and @course.lengths() is some(own) and @question.extents != own
}

pub fn Drill.has_answers_to_lose(self) -> Bool {
  claim result == (@phase is :asking | :answered and @attempts.size >= 1)

  @phase != :finished and not @attempts.is_empty()
}

// A second answer to the same question is ignored, and so is one that's incomplete.
pub fn Drill.submit(edit self, answer: Answer) {
  spec is_taken = old @phase == :asking and old @question.accepts(answer)
  claim if not is_taken { identical(self, old self) }
  claim if is_taken {
    @reviewed() is some(attempt)
      and attempt.question == old @question
      and attempt.answer == answer
      and attempt.verdict == diagnosis.diagnose(@question, answer, suspected: @follow_up?.rival())
  }

  // The answer joins the log, and only counts as a lesson outside a follow-up.
  claim if is_taken {
    @attempts.last() is some(added)
      and @attempts == old @attempts + [added]
      and added.is_lesson == (old @follow_up is none)
      and (@follow_up is none) == (old @follow_up is none)
      and @closed == old @closed
      and @course == old @course
  }

  // A mix-up that's found is always followed up, now or later.
  claim if is_taken and @attempts.last()?.verdict.blamed() is some(theirs) {
    @follow_up?.rival() == theirs or any next in @waiting {
      pair = [Habit.convention(next.missed.stated), next.subject]
      pair.has(:convention(@question.stated)) and pair.has(theirs)
    }
  }

  // A new follow-up joins the back of the queue. It's on the topic that was missed, and suspects
  // the person's own habit.
  claim if @waiting != old @waiting {
    @waiting.last() is some(added)
      and @waiting == old @waiting + [added]
      and @question.fits(added.missed)
      and @attempts.last()?.verdict.blamed() == added.subject
  }

  // A right answer adds one to the streak, and any other starts it again.
  claim if is_taken and old @follow_up is some(before) {
    @follow_up is some(current)
      and current.streak == (if answer == @question.right_answer() { before.streak + 1 } else { 0 })
      and current == FollowUp { ..before, streak: current.streak }
  }

  // Nobody gets any closer to clearing a follow-up by keeping to the habit that it's about.
  claim if is_taken
      and @follow_up is some(current)
      and answer == current.rival().answer_to(@question) {
    current.streak == 0
  }

  if @phase != :asking or not @question.accepts(answer) { return }
  verdict = diagnosis.diagnose(@question, answer, suspected: @follow_up?.rival())
  if edit @follow_up is some(current) {
    current.streak = if verdict is :right { current.streak + 1 } else { 0 }
  }

  if verdict.blamed() is some(theirs) { @plan_follow_up(theirs) }
  @attempts.push(Attempt { question: @question, answer, verdict, is_lesson: @follow_up is none })
  @phase = :answered
}

fn Drill.is_following(self, stated: Convention, theirs: Habit) -> Bool {
  (@follow_up?.is_between(stated, theirs) else false)
    or @waiting.any(next => next.is_between(stated, theirs))
}

fn Drill.plan_follow_up(edit self, subject: Habit) {
  require subject != :convention(@question.stated)

  if @is_following(@question.stated, subject) { return }
  @waiting.push(FollowUp { missed: @question.topic(), subject })
}

// Goes on from the feedback to the next question.
pub fn Drill.advance(edit self, seed: Int) {
  claim if old @phase != :answered { identical(self, old self) }

  // A follow-up's first question states the person's own convention, unless they made a slip.
  claim if old @phase == :answered
      and old @follow_up is none
      and (old @waiting).first() is some(found) {
    @has_begun(found)
  }

  // From then on, the two conventions change places at each question. After a slip, neither the
  // convention nor the suspect changes.
  claim if old @phase == :answered and old @follow_up is some(before) and not before.is_cleared() {
    if before.subject is :slip(made) {
      @question.stated == old @question.stated and @follow_up?.rival() == Habit.slip(made)
    } else {
      before.rival() == :convention(@question.stated)
        and @follow_up?.rival() == Habit.convention(old @question.stated)
    }
  }

  // A follow-up ends with the fourth right answer in a row, and no sooner.
  claim if old @phase == :answered and old @follow_up is some(before) {
    if before.streak >= 4 {
      @closed == old @closed + [before]
    } else {
      @closed == old @closed
        and @follow_up is some(current)
        and current.turn == before.turn + 1
        and current == FollowUp { ..before, turn: current.turn }
    }
  }

  // Unless a follow-up has further to go, the drill moves on.
  claim if old @phase == :answered and ((old @follow_up)?.is_cleared() else true) {
    @has_moved_on_from(old self)
  }

  // Each of a follow-up's questions leaves room to make the mistake.
  claim if old @phase == :answered and @follow_up is some(current) {
    @phase == :asking and diagnostic.gives_nothing_away(@question, current.rival())
  }

  claim if old @phase == :answered { @keeps_to_the_missed_kind() }
  claim @attempts == old @attempts and @course == old @course

  // No follow-up loses its place in the queue.
  claim @waiting == old @waiting
    or (@follow_up is some(begun) and old @waiting == [begun] + @waiting)

  if @phase != :answered { return }
  if @follow_up is some(current) and not current.is_cleared() {
    @follow(FollowUp { ..current, turn: current.turn + 1 }, seed)
  } else {
    @move_on(seed)
  }
}

pub fn Drill.skip_follow_up(edit self, seed: Int) {
  claim if old @follow_up is none {
    identical(self, old self)
  } else {
    @has_moved_on_from(old self) and @keeps_to_the_missed_kind()
  }

  if @follow_up is not none { @move_on(seed) }
}

// A follow-up asks for the kind that was missed until its count is two, and has a right answer of
// that kind in the convention whose turn it is. An element stands in if that kind can't be asked.
spec fn Drill.keeps_to_the_missed_kind(self) -> Bool {
  current = @follow_up else return true
  wanted = Topic { ..current.missed, stated: @question.stated }
  @question.kind() == wanted.kind
    or (@question.kind() == :locate and not diagnostic.can_be_asked(wanted, current.rival()))
    or (current.streak >= 2 and any back in 1..=current.streak {
      counted = @attempts[@attempts.size - back].question
      counted.kind() == wanted.kind and counted.stated == wanted.stated
    })
}

// Any follow-up was closed as it stood, so one that's skipped doesn't count as cleared. The first
// in the queue has begun. Only if there was none does the course go on.
spec fn Drill.has_moved_on_from(self, before: Drill) -> Bool {
  @course == before.course
    and @attempts == before.attempts
    and @closed
      == (if before.follow_up is some(ended) { before.closed + [ended] } else { before.closed })
    and if before.waiting.first() is some(next) {
      @has_begun(next) and @waiting == before.waiting[1..]
    } else {
      @is_on_next_lesson()
    }
}

// A follow-up begins in the person's own convention, or after a slip in that of the missed
// question.
spec fn Drill.has_begun(self, next: FollowUp) -> Bool {
  @follow_up == next and @phase == :asking and match next.subject {
    :convention(theirs) => @question.stated == theirs
      and diagnostic.gives_nothing_away(@question, :convention(next.missed.stated))
    :slip(made) => @question.stated == next.missed.stated
      and diagnostic.gives_nothing_away(@question, :slip(made))
  }
}

// It asks the first lesson that hasn't been answered, or has finished if there's none.
spec fn Drill.is_on_next_lesson(self) -> Bool {
  done = @attempts.count(attempt => attempt.is_lesson)
  @follow_up is none and @waiting.is_empty() and match @course.lessons().get(done) {
    some(topic) => @phase == :asking
      and @question.fits(topic)
      and lesson_claims.catches_likely_misreadings(@question)
      and lesson_claims.catches_every_slip(@question)
      and @catches_every_relapse()
      and lesson_claims.names_counting_from_one_if_any_does(
        @question,
        @course.lengths(),
        topic,
        @blamed(),
      )
      and (@course is not :quiz(array)
        or lesson_claims.is_closest(@question, array.extents, topic, @blamed()))
    none => @phase == :finished
  }
}

// No convention that an earlier answer was put down to gets this element or slice right, in whole
// or in part, unless it's the one that's stated.
spec fn Drill.catches_every_relapse(self) -> Bool {
  @question.request is :loops or every attempt in @attempts {
    if attempt.verdict is :explained(:convention(theirs)) and theirs != @question.stated {
      @question.exposes(theirs)
    }
  }
}

// Ends any follow-up, and goes to the next one, or else to the next lesson, or else to the end.
fn Drill.move_on(edit self, seed: Int) {
  claim @has_moved_on_from(old self)

  if @follow_up is some(ended) { @closed.push(ended) }
  if not @waiting.is_empty() {
    next = @waiting.remove(0)
    @follow(next, seed)
  } else if @course.lessons().get(@lessons_answered().size) is some(topic) {
    @question = lesson.pick(topic, @seen(), seed, blamed: @blamed(), near: @course.lengths())
    @follow_up = none
    @phase = :asking
  } else {
    @follow_up = none
    @phase = :finished
  }
}

fn Drill.follow(edit self, next: FollowUp, seed: Int) {
  proved require is_earned(next, @attempts, :asking)

  @question = next.question(@seen(), seed)
  @follow_up = next
  @phase = :asking
}

fn Drill.seen(self) -> List<Question> { @attempts.map(attempt => attempt.question) }

fn Drill.blamed(self) -> List<Habit> { @attempts.filter_map(attempt => attempt.verdict.blamed()) }
